// What the screens share.
import avatar { Avatar }
import icons { Icon }
import router
import widgets/dialog
import widgets/toasts
import ../../src/account
import ./words
import ./sign_in { SignInAgain }

// Goes around every screen.
pub view Layout(children: view()) {
  <title>"Did the Advice Work"</title>
  if Server.session_ended { <SignInAgain/> }

  // An invisible screen keeps its typing and its scroll position.
  <div class.signed-out={Server.session_ended}>children()</div>

  // The last title wins, and the screen's may be private.
  if Server.session_ended { <title>"Sign in again"</title> }
}

// Goes around the screens that a visitor can see.
pub view Doorway(children: view()) in Layout { <Welcome>children()</Welcome> }

pub view Welcome(children: view()) {
  <main class="flow narrow doorway">
    <hgroup>
      <p class="wordmark"><Icon name={icons.sprout}/>"Did the Advice Work"</p>
      <p>"The callback book that follows each recommendation to the field."</p>
    </hgroup>
    children()
  </main>
}

// Goes around the screens that need an account.
pub view Shell(children: view()) in Layout {
  live me = await Server.account.me()

  task live { await Server.follow_changes() }

  // Callbacks fall due and holds lapse without anyone saving anything.
  task follow_the_clock {
    loop {
      await sleep(1m)
      Server.refresh()
    }
  }

  <div class="shell side">
    <header>
      <a class="brand" href="/"><Icon name={icons.sprout}/>"Did the Advice Work"</a>
      <nav>
        <NavLink section=""><Icon name={icons.phone_call}/>"Callbacks"</NavLink>
        <NavLink section="farmers"><Icon name={icons.tractor}/>"Farmers"</NavLink>
        <NavLink section="cases"><Icon name={icons.folder_open}/>"Cases"</NavLink>
        <NavLink section="advice"><Icon name={icons.book_open}/>"Advice"</NavLink>
        <NavLink section="results"><Icon name={icons.chart_bar}/>"Results"</NavLink>
        if @me.is_senior {
          <NavLink section="people"><Icon name={icons.users}/>"People"</NavLink>
        }
      </nav>
      <div class="row me">
        <a href="/account" aria-label="Your account">
          <Avatar name={@me.name}/>
          <span class="wide-only">{@me.name}<small>{words.role(@me.role)}</small></span>
        </a>
        <button class="ghost icon" aria-label="Sign out" on.click={Server.sign_out("/")}>
          <Icon name={icons.log_out}/>
        </button>
      </div>
    </header>
    <main class="flow">children()</main>
  </div>
  <dialog.ConfirmDialog/>
  <toasts.ToastList/>
}

view NavLink(section: Str, children: view()) {
  live is_current = (router.segments().first() else "") == section

  // A hole in an address can't be empty.
  live address: Href = if section == "" { "/" } else { "/{section}" }

  <a href={@address} aria-current={if @is_current { "page" }}>
    children()
  </a>
}

// An input and its label. If what's typed is refused, Stet puts the reason after the label, inside
// the div.
pub view Field(label: Str, ...input) {<div><label>{label} <input .../></label></div>}

// A dialog with a heading, to hold a form.
pub view FormDialog(heading: Str, on.close, children: view()) {
  <dialog.AlertDialog class="form-dialog" aria-label={heading} on.close={on.close()}>
    <h2>{heading}</h2>
    children()
  </dialog.AlertDialog>
}

pub view FormButtons(submit: Str, on.cancel) {
  <footer>
    <button class="primary">{submit}</button>
    <button type="button" on.click={on.cancel()}>"Cancel"</button>
  </footer>
}
