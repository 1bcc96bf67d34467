// One case, as an adviser sees it while the farmer is on the phone.
import icons { Icon }
import ../../share/phone_numbers
import ../../src/callbacks
import ../../src/cases { CaseFile }
import ../../src/suggestions
import ./advice_form { NextAdvice }
import ./badges { StatusBadge }
import ./case_actions { CaseActions }
import ./case_history { CaseHistory }
import ./followed_advice { FollowedAdvice }
import ./layout { Shell }
import ./words

view CaseScreen(id: Text) at "/cases/{id}" in Shell {
  live file = await Server.cases.file(id)
  live suggested = await Server.suggestions.for_case(id)
  live summary = @file.summary

  <title>"{@summary.farmer}: {@summary.problem}"</title>
  <header>
    <hgroup>
      <h1>{@summary.problem}</h1>
      <p class="facts">
        <span><a href="/farmers/{@file.farmer_id}">{@summary.farmer}</a></span>
        if not @summary.village.is_blank() { <span>{@summary.village}</span> }
      </p>
    </hgroup>
    <StatusBadge status={@summary.status}/>
  </header>
  <CallbackBar file={@file}/>
  <div class="columns">
    if @summary.due_on is not none {
      <div class="wide stack">
        match @file.stage {
          :needs_advice => <NextAdvice file={@file} suggested={@suggested}/>
          :advised(advice) => <FollowedAdvice file={@file} advice={advice} acted_on={none}/>
          :acted(advice, day) => <FollowedAdvice file={@file} advice={advice} acted_on={day}/>
        }
        if @summary.holding is :mine { <CaseActions file={@file}/> }
      </div>
    }
    <CaseHistory lines={@file.history} today={@file.today}/>
  </div>
}

// Says who has the callback, and offers whatever this adviser can do about that.
view CallbackBar(file: CaseFile) {
  live id = file.summary.id
  live icon = match file.summary.status {
    :solved => icons.sprout
    :closed => icons.phone_off
    else => icons.phone_call
  }

  <div class="callback-bar" class.mine={file.summary.holding is :mine}>
    <Icon name={@icon}/>
    <p>
      <strong>{headline(file)}</strong>
      if file.summary.due_on is some(due_on) { <small>{words.due(due_on, file.today)}</small> }
    </p>
    match file.summary.holding {
      :mine => {
        if file.phone is some(phone) {
          <a class="phone" href={phone_numbers.dial_link(phone)}>{phone}</a>
        }
        <button on.click={await Server.callbacks.put_back(@id)}>"Put it back"</button>
      }
      :theirs(holder) => if file.may_free {
        <button on.click={await Server.callbacks.free(@id, holder.id)}>"Free it"</button>
      }
      :lapsed(_) => <button class="primary" on.click={await Server.callbacks.pick_up(@id)}>
        "Take it over"
      </button>
      :free => if file.summary.status is :closed {
        <button on.click={await Server.callbacks.reopen(@id)}>"Reopen the case"</button>
      } else if file.summary.status is not :solved {
        <button class="primary" on.click={await Server.callbacks.pick_up(@id)}>
          "Take the callback"
        </button>
      }
    }
  </div>
}

fn headline(file: CaseFile) -> Text {
  if file.summary.status is :solved { return "Solved by “{file.summary.advice}”" }
  if file.summary.status is :closed { return "Closed without a result" }
  match file.summary.holding {
    :free => "Nobody holds this callback"
    :mine => "You hold this callback"
    :theirs(holder) => "{holder.name} holds this callback"
    :lapsed(holder) => "{holder.name} took this callback over an hour ago"
  }
}
