// A farmer asks to be rung on another day.
import calls { Seen }
import tasks
import test_tabs { css }
import time { Date }
import server/scenarios { TestClient, wait }
import ./board { Queue }
import ./callbacks
import ./cases { HistoryLine }
import ./choices { Choice }
import ./main { play }
import ./recommendations
import ./results
import ./suggestions
import ./testing/days { march, wait_until }
import ./testing/office { Office }
import ./testing/screens { last_line_in }
import ./testing/season { Season }
import ./testing/steps { downloaded, file_for, give, give_up, listing, ring }

const out_of_range = "Choose a day to ring, from tomorrow to 365 days ahead."

// The only advice is neem, which needs seven days.
fn neem_office() -> Office {
  office = Office()
  office.sam.send(Server.recommendations.set_retired(office.book.ash, true))
  office
}

fn give_neem(office: Office, call_on: Int) {
  neem = Seen.of(listing(office.ann, office.book.neem))
  office.ann.send(Server.callbacks.advise(office.case_id, neem, march(call_on)))
}

fn due_on(office: Office) -> Date? { file_for(office.sam, office.case_id).summary.due_on }

fn queues_with_grace(adviser: TestClient) -> List<Queue> {
  Queue.all.filter(
    queue => adviser.send(Server.board.show(queue, 1)).rows.any(it => it.farmer == "Grace")
  )
}

test "after two unanswered calls, a farmer asks for a later day" with scenarios {
  play(() => {
    office = neem_office()
    Office { ann, case_id, .. } = office
    give_neem(office, call_on: 4)
    for day in [4, 5] {
      wait_until(day)
      ring(ann, case_id, :no_answer)
    }

    wait_until(6)
    expect file_for(ann, case_id).summary.missed_calls == 2
    ring(ann, case_id, :another_day(march(12)), "At her sister's")
    file = file_for(ann, case_id)
    expect file.summary.holding is :free and file.summary.missed_calls == 0
    expect file.history.last() == HistoryLine {
      day: march(6),
      adviser: "ann",
      event: :called(:another_day(march(12))),
      note: "At her sister's",
    }

    wait_until(11)
    expect queues_with_grace(ann) == [:later]
    wait_until(12)
    expect queues_with_grace(ann) == [:due]
    score = ann.send(Server.results.detail(office.book.neem, Choice {})).row.score
    expect (score.given, score.pending) == (1, 1)
  })
}

test "a farmer asks for a sooner day, and the next call is timed as usual" with scenarios {
  play(() => {
    office = neem_office()
    give_neem(office, call_on: 10)
    wait_until(2)
    ring(office.bo, office.case_id, :another_day(march(5)))
    expect due_on(office) == march(5)
    wait_until(5)
    ring(office.bo, office.case_id, :acted(march(4)))
    expect due_on(office) == march(11)
  })
}

test "a farmer who has to go before any advice can be advised sooner than they asked"
    with scenarios {
  play(() => {
    office = neem_office()
    Office { ann, bo, case_id, .. } = office
    ring(ann, case_id, :another_day(march(3)))
    expect file_for(ann, case_id).summary.status is :needs_advice and due_on(office) == march(3)
    wait_until(2)
    expect queues_with_grace(bo) == [:later]
    bo.send(Server.callbacks.pick_up(case_id))
    expect bo.send(Server.suggestions.for_case(case_id)).offered.map(it => it.listing.id)
      == [office.book.neem]
    give(bo, case_id, office.book.neem)
    expect due_on(office) == march(5)
  })
}

test "a case that runs out of advice is in that queue, before and on the day asked for"
    with scenarios {
  play(() => {
    Office { sam, ann, book, case_id, .. } = take neem_office()
    ring(ann, case_id, :another_day(march(3)))
    sam.send(Server.recommendations.set_retired(book.neem, true))
    for day in [2, 3] {
      wait_until(day)
      expect queues_with_grace(ann) == [:stuck]
    }
  })
}

test "a farmer who has acted puts the callback off, and the day that they acted stands"
    with scenarios {
  play(() => {
    office = neem_office()
    Office { ann, bo, case_id, .. } = office
    give_neem(office, call_on: 4)
    ring(ann, case_id, :acted(march(1)))
    expect due_on(office) == march(8)
    wait_until(8)
    ring(ann, case_id, :another_day(march(20)))
    expect due_on(office) == march(20)
    expect file_for(ann, case_id).stage is :acted(_, day) and day == march(1)
    wait_until(15)
    ring(bo, case_id, :no_answer)
    expect due_on(office) == march(20)
    wait_until(20)
    ring(bo, case_id, :ended(:helped(march(1))))
    expect file_for(bo, case_id).summary.status is :solved
  })
}

test "a farmer who has acted can ask for a sooner day, but not before the result can show"
    with scenarios {
  play(() => {
    office = neem_office()
    Office { ann, case_id, .. } = office
    give_neem(office, call_on: 4)
    ring(ann, case_id, :acted(march(1)))
    ring(ann, case_id, :another_day(march(20)))
    ann.send(Server.callbacks.pick_up(case_id))
    before = file_for(ann, case_id)
    expect ring(ann, case_id, :another_day(march(7))) fails e
      and e.message == "The result can't show until March 8. Choose that day or a later one."
    expect file_for(ann, case_id) == before
    ring(ann, case_id, :another_day(march(8)))
    expect due_on(office) == march(8)
  })
}

test "only the holder can set the day, from tomorrow to 365 days ahead" with scenarios {
  play(() => {
    office = neem_office()
    Office { sam, ann, bo, case_id, .. } = office
    before = file_for(ann, case_id)
    seen = Seen.of(before.revision)
    for day in [
      march(0),
      march(1),
      Date { year: 2028, month: 3, day: 1 },
      Date { year: 9999, month: 12, day: 31 },
    ] {
      expect ann.send(Server.callbacks.record(seen, :another_day(day), "")) fails e
        and e.message == out_of_range
    }

    for other in [bo, sam] {
      expect other.send(Server.callbacks.record(seen, :another_day(march(5)), "")) fails e
        and e.message == "ann is holding this callback."
    }

    expect file_for(ann, case_id) == before and before.summary.holding is :mine
    leap_day = Date { year: 2028, month: 2, day: 29 }
    ann.send(Server.callbacks.record(seen, :another_day(leap_day), ""))
    expect due_on(office) == leap_day
  })
}

test "the day asked for outlasts closing and reopening" with scenarios {
  play(() => {
    office = neem_office()
    Office { ann, case_id, .. } = office
    give_neem(office, call_on: 4)
    wait_until(4)
    ring(ann, case_id, :another_day(march(12)))
    wait_until(5)
    give_up(ann, case_id, :referred)
    wait_until(6)
    ann.send(Server.callbacks.reopen(case_id))
    expect due_on(office) == march(12)
  })
}

test "each call is kept with who took it, even if it asks for the same day again" with scenarios {
  play(() => {
    Office { ann, bo, case_id, .. } = take neem_office()
    for adviser in [ann, bo, ann] { ring(adviser, case_id, :another_day(march(3))) }
    calls_kept = file_for(ann, case_id).history[1..]
    expect calls_kept.map(it => it.adviser) == ["ann", "bo", "ann"]
    expect calls_kept.all(it => it.event == :called(:another_day(march(3))))
  })
}

test "of several days that are sent at once, just one is saved" with scenarios {
  play(() => {
    office = neem_office()
    Office { ann, bo, case_id, .. } = office
    seen = Seen.of(file_for(ann, case_id).revision)
    senders = [ann, ann, bo]
    simulate(only: [], () => {
      statuses = tasks.map_index(3, i => {
        senders[i].post_call(Server.callbacks.record(seen, :another_day(march(5 + i)), "")).status()
      })

      expect statuses.sorted() == [200, 403, 403] and statuses[2] == 403
      expect due_on(office) == statuses.find(200).map(i => march(5 + i))
      expect file_for(ann, case_id).history.size == 2
    })
  })
}

test "asking for another day changes nothing in Results or the download" with scenarios {
  play(() => {
    Season { ann, book, rose, tess, juma, .. } = take Season()
    ring(ann, tess, :acted(march(20)))
    overview = ann.send(Server.results.overview(Choice {}))
    detail = ann.send(Server.results.detail(book.neem, Choice {}))
    rows = downloaded(ann, "")

    // Rose has advice, Tess has acted on hers, and Juma needs more.
    for id in [rose, tess, juma] { ring(ann, id, :another_day(march(30)), "At the market") }
    expect ann.send(Server.results.overview(Choice {})) == overview
    expect ann.send(Server.results.detail(book.neem, Choice {})) == detail
    expect downloaded(ann, "") == rows
  })
}

// ## On the page

// A case that needs advice has a dialog for this, and one that has advice has it in the call's
// form.
type Reached = needs_advice | advised | acted

// Ann holds the callback, and it's still the 1st.
fn office_at(reached: Reached) -> Office {
  office = neem_office()
  if reached is not :needs_advice { give_neem(office, call_on: 4) }
  if reached is :acted { ring(office.ann, office.case_id, :acted(march(1))) }
  office.ann.send(Server.callbacks.pick_up(office.case_id))
  office
}

test "the holder enters the day and a note, and the history shows them" with scenarios, test_tabs {
  set_time_limit(2m)
  play(() => {
    Office { ann, case_id, .. } = take office_at(each(Reached.all))
    before = file_for(ann, case_id)
    tab = ann.open_tab("/cases/{case_id}")
    tab.click("Ring another day")
    expect tab.value("The day they asked for") == ""
    tab.type("The day they asked for", "2027-03-12")
    tab.type("Note", "At her sister's")
    tab.click("Record the call")
    expect tab.is_visible("The call is recorded.") and tab.count(css("dialog[open]")) == 0
    expect tab.texts(css(".callback-bar p > *")) == ["Nobody holds this callback", "Due Mar 12"]
    expect last_line_in(tab) == ["Asked to be rung on Mar 12", "At her sister's", "Mar 1 · ann"]
    expect file_for(ann, case_id).stage == before.stage
    expect not tab.is_visible("Ring another day")

    // The next call starts with nothing from this one.
    tab.click("Take the callback")
    tab.click("Ring another day")
    expect tab.value("The day they asked for") == "" and tab.value("Note") == ""
  })
}

test "no day, or one that's out of range, is refused with a message" with scenarios, test_tabs {
  set_time_limit(2m)
  play(() => {
    Office { ann, case_id, .. } = take office_at(each(Reached.all))
    before = file_for(ann, case_id)
    tab = ann.open_tab("/cases/{case_id}")
    tab.click("Ring another day")
    tab.click("Record the call")
    expect tab.is_visible("Enter the day that they asked for.")
    for day in ["2027-02-28", "2027-03-01", "2028-03-01"] {
      tab.type("The day they asked for", day)
      tab.click("Record the call")
      expect tab.is_visible(out_of_range)
    }

    expect file_for(ann, case_id) == before
    tab.type("The day they asked for", "2028-02-29")
    tab.click("Record the call")
    expect tab.is_visible("Asked to be rung on Feb 29, 2028")
  })
}

test "the day that “Not yet” suggests isn't carried over" with scenarios, test_tabs {
  play(() => {
    Office { ann, case_id, .. } = take office_at(:advised)
    tab = ann.open_tab("/cases/{case_id}")
    tab.click("Not yet")
    expect tab.value("Ask again on") == "2027-03-04"
    tab.click("Ring another day")
    expect tab.value("The day they asked for") == ""
  })
}

test "the call is recorded once, even if the last advice is retired and the reply is lost"
    with scenarios, test_tabs {
  set_time_limit(2m)
  play(() => {
    Office { sam, ann, book, case_id, .. } = take neem_office()
    tab = ann.open_tab("/cases/{case_id}")
    tab.click("Ring another day")
    tab.type("The day they asked for", "2027-03-03")
    sam.send(Server.recommendations.set_retired(book.neem, true))
    wait(5s)
    expect not tab.is_visible("No answer") and not tab.is_visible("Ring another day")
    tab.set_network(:lost_reply(1))
    tab.click("Record the call")
    wait(45s)
    expect tab.texts(css(".history strong")) == ["The farmer rang", "Asked to be rung on Mar 3"]
    expect queues_with_grace(ann) == [:stuck]
  })
}
