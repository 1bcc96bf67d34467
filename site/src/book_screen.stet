// The advice book. Every adviser can read it, and seniors also get the buttons that change it.
import icons { Icon }
import ../../share/searches
import ../../src/account
import ../../src/recommendations { Chapter, Listing }
import ./book_forms { NewAdviceDialog, NewProblemDialog, RenameDialog, RewordDialog }
import ./layout { Shell }
import ./words

view BookScreen(edit search: Text = "") at "/advice" in Shell {
  live chapters = await Server.recommendations.book()
  live me = await Server.account.me()
  live shown = searches.matching(@chapters, @search, names_in)
  var is_adding = false

  <title>"Advice book"</title>
  <header>
    <hgroup>
      <h1>"Advice book"</h1>
      <p>"The standard recommendations, and the days that each needs to show a result."</p>
    </hgroup>
    <button class="primary" on.click={@is_adding = true}>
      <Icon name={icons.plus}/>"Add a problem"
    </button>
  </header>
  if @chapters.is_empty() {
    <p class="empty">
      "The book is empty. Add a problem that farmers ring about, and a senior adviser can list advice for it."
    </p>
  } else {
    <input
      type="search"
      class="full-width"
      aria-label="Search"
      placeholder="Search by crop, problem or advice"
      value={edit @search}
    />
    if @shown.is_empty() { <p class="empty">"Nothing in the book matches that."</p> }
  }
  for chapter in @shown {
    <ChapterCard chapter={chapter} may_edit={@me.is_senior}/>
  }
  if @is_adding {
    <NewProblemDialog on.close={@is_adding = false} on.add={@search = ""}/>
  }
}

fn names_in(chapter: Chapter) -> List<Text> {
  [words.topic(chapter.topic)] + chapter.listings.map(listing => Text(listing.guidance.title))
}

view ChapterCard(chapter: Chapter, may_edit: Bool) {
  live name = words.topic(chapter.topic)
  var is_adding = false
  var is_renaming = false

  <article class="card chapter">
    <div class="row">
      <h2>{@name}</h2>
      if may_edit {
        <button class="ghost small end" aria-label="Rename {@name}" on.click={@is_renaming = true}>
          "Rename"
        </button>
        <button class="small" aria-label="Add advice for {@name}" on.click={@is_adding = true}>
          "Add advice"
        </button>
      }
    </div>
    if chapter.listings.is_empty() { <p class="warning">"No advice is listed for this yet."</p> }
    <ul class="list">
      for listing in chapter.listings { <ListingRow listing={listing} may_edit={may_edit}/> }
    </ul>
    if @is_adding {
      <NewAdviceDialog chapter={chapter} on.close={@is_adding = false}/>
    }
    if @is_renaming {
      <RenameDialog chapter={chapter} on.close={@is_renaming = false}/>
    }
  </article>
}

view ListingRow(listing: Listing, may_edit: Bool) {
  live title = listing.guidance.title
  var is_editing = false

  <li class.retired={listing.is_retired}>
    <div>
      <strong>{@title}</strong>
      <small class="prose">{listing.guidance.instructions}</small>
    </div>
    if listing.is_retired { <span class="badge">"Retired"</span> }
    <span class="badge primary">"Shows in {words.days(listing.guidance.wait_days)}"</span>
    if may_edit {
      verb = if listing.is_retired { "Restore" } else { "Retire" }
      <button class="ghost small" aria-label="Edit {@title}" on.click={@is_editing = true}>
        "Edit"
      </button>
      <button
        class="ghost small"
        aria-label="{verb} {@title}"
        on.click={await Server.recommendations.set_retired(listing.id, not listing.is_retired)}
      >
        {verb}
      </button>
    }
    if @is_editing {
      <RewordDialog listing={listing} on.close={@is_editing = false}/>
    }
  </li>
}
