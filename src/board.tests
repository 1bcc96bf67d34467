import test_tabs { css }
import server/scenarios { becomes_true, wait }
import ./callbacks
import ./main { play }
import ./recommendations
import ./testing/accounts { invited }
import ./testing/office { Office, busy_office }
import ./testing/steps { add_farmer, guidance_for }

test "each callback is in one queue, the most overdue first" with scenarios, test_tabs {
  play(() => {
    Office { sam, ann, book, .. } = take busy_office()
    tab = ann.open_tab("/")
    expect tab.texts(css(".mine .who a")) == ["Grace"]
    expect tab.texts(css("[role=tab]")) == ["Due (2)", "Coming up (1)", "Out of advice (1)"]
    expect tab.texts(css(".queue .who a, .queue small span, .queue .due")) == [
      "Tess",
      "Have they tried “Put ash in the whorl”?",
      "1 unanswered call",
      "2 days overdue",
      "Zuri",
      "Did “Spray neem” help?",
      "Due today",
    ]
    tab.click("Coming up (1)")
    expect tab.texts(css(".queue .who a, .queue .due")) == ["Paul", "Due tomorrow"]
    tab.click("Out of advice (1)")
    expect tab.texts(css(".queue .who a")) == ["Rose"]

    // New advice puts Rose back among those to ring.
    _ = sam.send(Server.recommendations.add(book.worm, guidance_for("Hand-pick", 2)))
    expect becomes_true(5s, () => tab.is_visible("Due (3)"))
  })
}

test "a screen that's left open notices that a hold has lapsed" with scenarios, test_tabs {
  play(() => {
    tab = Office().bo.open_tab("/")
    expect tab.is_visible("With ann")
    wait(62m)
    tab.click("Take over from ann")
    expect tab.is_visible("You hold this callback")
  })
}

test "of two advisers who press Take, the slower is told who has it" with scenarios, test_tabs {
  play(() => {
    Office { ann, bo, case_id, .. } = take Office()
    ann.send(Server.callbacks.put_back(case_id))
    (anns, bos) = (ann.open_tab("/"), bo.open_tab("/"))
    anns.set_network(:late_request(2s))
    anns.click("Take Grace, Maize: Armyworm")
    bos.click("Take Grace, Maize: Armyworm")
    expect bos.is_visible("You hold this callback")
    expect becomes_true(10s, () => anns.is_visible("bo is holding this callback."))
    expect anns.address() == "/"
  })
}

test "a long queue goes on to a second page" with scenarios, test_tabs {
  play(() => {
    Office { ann, bo, book, .. } = take Office()
    for number in 2..=26 {
      _ = ann.send(Server.callbacks.open(add_farmer(ann, "Farmer {number}"), book.worm, ""))
    }

    expect bo.open_tab("/").count(css(".queue .who")) == 25
    expect bo.open_tab("/?page=2").texts(css(".queue .who a")) == ["Farmer 26"]
  })
}

test "a new line has nobody to ring, and is pointed to the advice book" with scenarios, test_tabs {
  play(() => {
    tab = invited("ann").0.open_tab("/")
    expect tab.is_visible("Nobody is waiting for a call today.")
    tab.click("the advice book")
    expect tab.address() == "/advice"
  })
}
