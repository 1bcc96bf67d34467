// A farmer may have acted on advice before it was entered.
import calls { Edit, Seen }
import test_tabs { css }
import server/scenarios { wait }
import ./callbacks
import ./choices { Choice }
import ./line
import ./main { play }
import ./model/tallies { BarrierCount, Tally }
import ./results
import ./testing/accounts { signed_in }
import ./testing/days { march }
import ./testing/office { Office }
import ./testing/steps { file_for, give, ring }

fn refusal_naming(day: Str) -> Text { "The earliest day that they can have acted is {day}." }

// Ann records ash on the 1st. On the 4th she takes it back, and records neem.
fn office_after_wrong_advice() -> Office {
  office = Office()
  Office { ann, book, case_id, .. } = office
  give(ann, case_id, book.ash)
  wait(24h * 3)
  ann.send(Server.callbacks.pick_up(case_id))
  ann.send(Server.callbacks.withdraw(Seen.of(file_for(ann, case_id).revision)))
  give(ann, case_id, book.neem)
  office
}

test "when wrong advice is put right, the wait counts from the day that they really acted"
    with scenarios {
  play(() => {
    Office { ann, case_id, .. } = take office_after_wrong_advice()
    ring(ann, case_id, :acted(march(1)))
    expect file_for(ann, case_id).summary.due_on == march(8)
    expect ring(ann, case_id, :acted(march(0))) fails e and e.message == refusal_naming("March 1")

    wait(24h * 3)
    expect ring(ann, case_id, :ended(:helped(march(1)))) fails e
      and e.message == "It's too early for a result. The waiting days end on March 8."
    wait(24h)
    ring(ann, case_id, :ended(:helped(march(1))))
    expect file_for(ann, case_id).summary.status is :solved
  })
}

test "the form offers that day, and the history shows when the advice was entered"
    with scenarios, test_tabs {
  set_time_limit(2m)
  play(() => {
    Office { ann, case_id, .. } = take office_after_wrong_advice()
    tab = ann.open_tab("/cases/{case_id}")
    tab.click("Take the callback")
    tab.click("Yes")
    expect tab.attribute("On which day?", "min") == "2027-03-01"
    expect tab.attribute("On which day?", "max") == "2027-03-04"
    tab.type("On which day?", "2027-03-01")
    tab.click("Record the call")
    expect tab.is_visible("Due Mar 8") and tab.texts(css(".track b")) == ["Mar 4", "Mar 1", "Mar 8"]
    expect tab.texts(css(".history strong, .history small"))[6..]
      == ["Advised: Spray neem", "Mar 4 · ann", "Tried it on Mar 1", "Mar 4 · ann"]
  })
}

test "a farmer who couldn't afford advice, and then bought it, has a result when they ring"
    with scenarios {
  play(() => {
    Office { ann, book, case_id, .. } = take Office()
    give(ann, case_id, book.neem)
    wait(24h * 3)
    ring(ann, case_id, :ended(:not_tried(:cost)))
    wait(24h * 10)
    give(ann, case_id, book.neem)
    expect ring(ann, case_id, :ended(:helped(march(3)))) fails e
      and e.message == refusal_naming("March 4")
    expect ring(ann, case_id, :ended(:helped(march(8)))) fails e and e.message.contains("too early")
    ring(ann, case_id, :ended(:helped(march(7))))
    expect file_for(ann, case_id).summary.status is :solved

    score = ann.send(Server.results.detail(book.neem, Choice {})).row.score
    expect score.tally == Tally { helped: 1, failed: 0, untried: 1 }
    expect score.barriers == [BarrierCount { barrier: :cost, count: 1 }]
  })
}

test "a farmer can't have acted before their last advice was recorded as failing" with scenarios {
  play(() => {
    Office { ann, book, case_id, .. } = take Office()
    give(ann, case_id, book.ash)
    wait(24h * 3)
    ring(ann, case_id, :ended(:failed(march(1))))
    give(ann, case_id, book.neem)
    expect ring(ann, case_id, :acted(march(3))) fails e and e.message == refusal_naming("March 4")
    ring(ann, case_id, :acted(march(4)))
    expect file_for(ann, case_id).summary.due_on == march(11)
  })
}

test "the day of the advice is accepted, even if a new time zone puts it before the case's"
    with scenarios {
  play(() => {
    Office { ann, book, case_id, .. } = take Office()
    _ = signed_in("admin").send(Server.line.set_time_zone(Edit.of("UTC", "Pacific/Honolulu")))
    give(ann, case_id, book.neem)
    expect ring(ann, case_id, :acted(march(-1))) fails e
      and e.message == refusal_naming("February 28")
    ring(ann, case_id, :acted(march(0)))
    expect file_for(ann, case_id).summary.due_on == march(7)
  })
}
