// The first screen: who to ring today.
import icons { Icon }
import locale
import router
import time { Date }
import extra/data_table/pagination { Pagination }
import widgets/tabs
import ../../src/board { Board, Queue }
import ../../src/callbacks
import ../../src/cases { CaseRow }
import ./layout { Shell }
import ./words

view BoardScreen(edit queue: Queue = :due, edit page: Int = 1) at "/" in Shell {
  live shown = await Server.board.show(@queue, @page)

  <title>"Callbacks"</title>
  <header>
    <hgroup><h1>"Callbacks"</h1><p>{locale.date(@shown.today, :full)}</p></hgroup>
    <a class="button primary" href="/farmers">
      <Icon name={icons.phone_incoming}/>"A farmer is calling"
    </a>
  </header>
  if @shown.is_book_empty {
    <p class="alert">
      <span>
        "There's no advice to give yet. A senior adviser lists it in "
        <a href="/advice">"the advice book"</a> "."
      </span>
    </p>
  }
  if not @shown.mine.is_empty() {
    <div class="mine">
      <h2>"You're holding"</h2>
      <ul class="list">
        for case in @shown.mine { <CallbackRow case={case} today={@shown.today}/> }
      </ul>
    </div>
  }
  <tabs.Tabs
    id="queues"
    aria-label="Queues"
    items={Queue.all}
    selected={@queue}
    on.select={(@queue, @page) = (value, 1)}
  >
    view label(tab) { {tab_label(tab, @shown)} }
  </tabs.Tabs>
  <tabs.Panel id="queues" class="queue">
    if @shown.rows.is_empty() { <p class="empty">{nothing_in(@queue)}</p> }
    <ul class="list">
      for case in @shown.rows { <CallbackRow case={case} today={@shown.today}/> }
    </ul>
    if @shown.page_count > 1 {
      <Pagination
        page={@page.clamp(1, @shown.page_count)}
        page_count={@shown.page_count}
        on.change={@page = value}
      />
    }
  </tabs.Panel>
}

fn tab_label(queue: Queue, shown: Board) -> Text {
  match queue {
    :due => "Due ({shown.due_count})"
    :later => "Coming up ({shown.later_count})"
    :stuck => "Out of advice ({shown.stuck_count})"
  }
}

table nothing_in(queue: Queue) -> Str {
  :due   => "Nobody is waiting for a call today."
  :later => "No callbacks are booked. Giving advice books one."
  :stuck => "A case that has run out of advice waits here, until a senior adviser adds more."
}

view CallbackRow(case: CaseRow, today: Date) {
  <li>
    <div class="who">
      <p class="facts">
        <span><a href="/cases/{case.id}">{case.farmer}</a></span>
        <span>{case.problem}</span>
      </p>
      <small class="facts">
        <span>{question(case)}</span>
        if case.missed_calls > 0 {
          <span>{case.missed_calls.with_noun("unanswered call", "unanswered calls")}</span>
        }
      </small>
    </div>
    if case.due_on is some(due_on) {
      <span class="badge due" class.danger={due_on < today}>{words.due(due_on, today)}</span>
    }
    <span class="holding"><HoldControl case={case}/></span>
  </li>
}

view HoldControl(case: CaseRow) {
  live about = "{case.farmer}, {case.problem}"

  match case.holding {
    :mine => <a class="button small" href="/cases/{case.id}">"Continue"</a>
    :theirs(holder) => <small class="muted">"With {holder.name}"</small>
    :lapsed(holder) => <button class="small" on.click={await pick_up(case.id)}>
      "Take over from {holder.name}"
    </button>
    :free => <button class="small" aria-label="Take {@about}" on.click={await pick_up(case.id)}>
      <Icon name={icons.phone}/>"Take"
    </button>
  }
}

fn pick_up(id: Text) {
  await Server.callbacks.pick_up(id)
  router.push("/cases/{id}")
}

fn question(case: CaseRow) -> Text {
  match case.status {
    :advised => "Have they tried “{case.advice}”?"
    :acted => "Did “{case.advice}” help?"
    :out_of_advice => "The book has no more advice for them"
    else => "They're waiting for advice"
  }
}
