// A case's screen, as the advisers use it.
import calls { Edit }
import test_tabs { css }
import server/scenarios { becomes_true, wait }
import ./main { play }
import ./people
import ./recommendations
import ./testing/accounts { sign_in_by_form }
import ./testing/days { wait_until }
import ./testing/office { Office, busy_office }
import ./testing/screens { last_line_in, totals_in }
import ./testing/steps { add_farmer, file_for, give, guidance_for }

test "an adviser records a problem and the advice that they gave" with scenarios, test_tabs {
  play(() => {
    Office { bo, .. } = take Office()
    tab = bo.open_tab("/farmers/{add_farmer(bo, "Juma", "+254 733 000 111")}")
    tab.type("Problem", "Maize: Armyworm")
    tab.type("What the farmer sees", "Ragged leaves")
    tab.click("Open the case")
    expect tab.attribute("+254 733 000 111", "href") == "tel:+254733000111"

    expect not tab.is_visible("Give this advice")
    tab.click(css("label", showing: "Put ash in the whorl"))
    tab.click("Give this advice")
    expect tab.texts(css(".callback-bar p > *")) == ["Nobody holds this callback", "Due Mar 4"]
    expect tab.texts(css(".history li > *")) == [
      "The farmer rang",
      "Ragged leaves",
      "Mar 1 · bo",
      "Advised: Put ash in the whorl",
      "Mar 1 · bo",
    ]

    tab.click("Juma")
    expect tab.texts(css(".list a, .list span"))
      == ["Maize: Armyworm", "Mar 1, 2027", "Put ash in the whorl", "Advice given"]
  })
}

test "an adviser is told if the advice is edited while they read it out" with scenarios, test_tabs {
  play(() => {
    Office { sam, ann, book, case_id, .. } = take Office()
    tab = ann.open_tab("/cases/{case_id}")
    tab.click(css("label", showing: "Spray neem"))
    change = Edit.of(guidance_for("Spray neem", 7), guidance_for("Spray neem twice", 7))
    _ = sam.send(Server.recommendations.reword(book.neem, change))
    wait(5s)
    tab.click("Give this advice")
    expect tab.has_text(css("body"), "has changed since") and tab.is_visible("Needs advice")
    tab.click("Give this advice")
    expect tab.is_visible("Advised: Spray neem twice")
  })
}

test "a problem that isn't listed can be added during the call" with scenarios, test_tabs {
  play(() => {
    Office { bo, grace, .. } = take Office()
    tab = bo.open_tab("/farmers/{grace}")
    tab.click("Add an unlisted problem")
    tab.type("Crop", "Beans")
    tab.type("Name of the problem", "Rust")
    tab.click("Add the problem")
    tab.click("Open the case")
    expect tab.texts(css("h1")) == ["Beans: Rust"]
    expect tab.has_text(css("main"), "The book has no more advice for this problem.")
  })
}

test "a problem that's added takes the place of whatever the field had" with scenarios, test_tabs {
  set_time_limit(2m)
  play(() => {
    Office { bo, .. } = take Office()
    tab = bo.open_tab("/farmers/{add_farmer(bo, "Juma")}")
    tab.type("What the farmer sees", "Orange spots")
    typed = each("Maize: Armyworm", "rust", "orange spots")
    for name in ["Blight", "Rust"] {
      tab.type("Problem", typed)
      tab.press("tab")
      tab.click("Add an unlisted problem")
      tab.type("Crop", "Beans")
      tab.type("Name of the problem", name)
      tab.click("Add the problem")
      expect tab.value("Problem") == "Beans: {name}"
    }

    tab.click("Open the case")
    expect tab.texts(css("h1, .history q")) == ["Beans: Rust", "Orange spots"]
  })
}

test "each adviser's screen follows who holds the callback" with scenarios, test_tabs {
  play(() => {
    Office { sam, ann, bo, case_id, .. } = take Office()
    (sams, anns, bos) = (
      sam.open_tab("/cases/{case_id}"),
      ann.open_tab("/cases/{case_id}"),
      bo.open_tab("/cases/{case_id}"),
    )
    expect bos.is_visible("ann holds this callback") and bos.count(css("main button")) == 0
    sams.click("Free it")
    wait(5s)
    bos.click("Take the callback")
    expect becomes_true(5s, () => anns.is_visible("bo holds this callback"))
    expect bos.is_visible("0712 345 678") and not anns.is_visible("0712 345 678")
  })
}

test "a result is asked for only once the wait is over, and a failure rules the advice out"
    with scenarios, test_tabs {
  set_time_limit(2m)
  play(() => {
    Office { ann, bo, book, case_id, .. } = take Office()
    give(ann, case_id, book.neem)
    wait(24h * 8)
    tab = bo.open_tab("/cases/{case_id}")
    tab.click("Take the callback")
    tab.click("Yes")
    tab.type("On which day?", "2027-03-03")
    expect tab.is_visible("It's too early for a result. The next callback will be due on Mar 10.")
    expect not tab.is_visible("It helped")
    tab.click("Record the call")
    expect tab.texts(css(".track b")) == ["Mar 1", "Mar 3", "Mar 10"]
      and tab.count(css(".track .done")) == 2
    expect tab.is_visible("Due tomorrow")
    tab.close()

    wait(24h)
    later = ann.open_tab("/cases/{case_id}")
    later.click("Take the callback")
    later.click("Record the call")
    expect later.is_visible("Say whether it helped.")
    later.click("It didn't help")
    later.click("Record the call")
    expect later.is_visible("It didn't help, after trying it on Mar 3")
    expect later.texts(css(".offer strong")) == ["Put ash in the whorl"]
    expect later.is_visible("Ruled out, as it failed here: Spray neem")
    expect later.is_visible("You hold this callback")
  })
}

test "advice that helped solves the case, once, whatever the network does"
    with scenarios, test_tabs {
  set_time_limit(2m)
  play(() => {
    Office { ann, book, case_id, .. } = take Office()
    give(ann, case_id, book.ash)
    wait(24h * 5)
    tab = ann.open_tab("/cases/{case_id}")
    tab.click("Take the callback")
    tab.click("Yes")
    tab.type("On which day?", "2027-03-02")
    tab.click("It helped")
    tab.set_network(each(:ok, :lost_request(1), :lost_reply(1), :repeat(5s)))
    tab.click("Record the call")
    wait(45s)
    expect tab.is_visible("Solved by “Put ash in the whorl”")
    expect tab.texts(css(".history strong"))[2..] == ["It helped, after trying it on Mar 2"]
  })
}

test "a farmer puts advice off, and then can't afford it" with scenarios, test_tabs {
  play(() => {
    Office { ann, book, case_id, .. } = take Office()
    give(ann, case_id, book.neem)
    tab = ann.open_tab("/cases/{case_id}")
    tab.click("Take the callback")
    tab.click("Not yet")
    tab.type("Ask again on", "2027-03-20")
    tab.click("Record the call")
    expect tab.is_visible("Due Mar 20")

    tab.click("Take the callback")
    tab.click("They couldn't")
    tab.click("Cost")
    tab.click("Record the call")
    expect tab.texts(css(".offer strong")) == ["Put ash in the whorl", "Spray neem"]
    expect tab.texts(css(".offer .facts > :first-child")) == ["No results yet", "No results yet"]
    expect tab.is_visible("Cost × 1")
      and tab.is_visible("This farmer couldn't try it before: cost.")
  })
}

test "a closed case reopens where it was, and wrong advice can be taken back"
    with scenarios, test_tabs {
  play(() => {
    Office { ann, book, case_id, .. } = take Office()
    give(ann, case_id, book.neem)
    wait(24h * 5)
    tab = ann.open_tab("/cases/{case_id}")
    tab.click("Take the callback")
    tab.click("Close without a result")
    tab.click("Close the case")
    expect tab.is_visible("Closed: The farmer can't be reached")
    tab.click("Reopen the case")
    expect tab.is_visible("Due today")
      and tab.texts(css(".track b")) == ["Mar 1", "No word yet", "7 days later"]

    tab.click("Wrong advice was recorded")
    tab.click("Take it back")
    expect tab.texts(css(".offer strong")) == ["Spray neem", "Put ash in the whorl"]
  })
}

test "every case is listed, newest first, and can be searched, filtered and sorted"
    with scenarios, test_tabs {
  play(() => {
    tab = busy_office().bo.open_tab("/cases")
    expect tab.texts(css(".row-link, tbody .badge")).chunks(2).map(pair => pair.join(": ")) == [
      "Noor: Closed",
      "Tess: Advice given",
      "Zuri: Awaiting result",
      "Paul: Awaiting result",
      "Lila: Solved",
      "Omar: Solved",
      "Rose: Out of advice",
      "Juma: Solved",
      "Grace: Needs advice",
    ]

    tab.visit("/cases?filter=status:solved&sort=farmer")
    expect tab.texts(css(".row-link")) == ["Juma", "Lila", "Omar"]
    tab.visit("/cases?search=kitale+WHORL")
    expect tab.texts(css(".row-link")) == ["Tess", "Lila", "Omar"]
  })
}

test "a case that's passed to a field officer keeps its note, and its advice is lost"
    with scenarios, test_tabs {
  play(() => {
    Office { ann, book, case_id, .. } = take Office()
    give(ann, case_id, book.neem)
    wait_until(2)
    tab = ann.open_tab("/cases/{case_id}")
    tab.click("Take the callback")
    tab.click("Close without a result")
    tab.type(css("[name=closure]"), "Passed to a field officer")
    tab.type("Closing note", "Visit on Friday")
    tab.click("Close the case")
    expect last_line_in(tab)
      == ["Closed: Passed to a field officer", "Visit on Friday", "Mar 2 · ann"]

    tab.visit("/results/{book.neem}")
    expect totals_in(tab) == "1 = 0 + 0 + 0 + 0 + 1"
    expect tab.texts(css("hgroup > *")) == ["Spray neem", "Maize: Armyworm"]
    expect tab.is_visible("No farmer has reported back on this yet.")
  })
}

test "a call with an answer missing, or a day out of range, is refused and changes nothing"
    with scenarios, test_tabs {
  set_time_limit(2m)
  play(() => {
    Office { ann, book, case_id, .. } = take Office()
    give(ann, case_id, book.neem)
    tab = ann.open_tab("/cases/{case_id}")
    tab.click("Take the callback")
    before = file_for(ann, case_id)
    tab.click("Record the call")
    expect tab.is_visible("Say whether they've tried it.")
    for (answer, refusal) in [
      ("Yes", "Enter the day that they tried it."),
      ("They couldn't", "Choose what stopped them."),
    ] {
      tab.click(answer)
      tab.click("Record the call")
      expect tab.is_visible(refusal)
    }

    tab.click("Not yet")
    out_of_range = "Choose a day to call back, from tomorrow to a year ahead."
    for (day, refusal) in [
      ("2027-03-01", out_of_range),
      ("", "Choose a day to ask again."),
      ("2028-03-01", out_of_range),
    ] {
      tab.type("Ask again on", day)
      tab.click("Record the call")
      expect tab.is_visible(refusal)
    }

    expect file_for(ann, case_id) == before
    expect tab.texts(css(".callback-bar p > *")) == ["You hold this callback", "Due Mar 4"]
    tab.type("Ask again on", "2028-02-29")
    tab.click("Record the call")
    expect last_line_in(tab)[0] == "Not tried yet, so ask again on Feb 29, 2028"
  })
}

test "a day acted at the end of the calendar is refused, and the form stays"
    with scenarios, test_tabs {
  play(() => {
    Office { ann, book, case_id, .. } = take Office()
    give(ann, case_id, book.neem)
    tab = ann.open_tab("/cases/{case_id}")
    tab.click("Take the callback")
    tab.click("Yes")
    tab.type("On which day?", "9999-12-31")
    expect tab.count(css("form p.alert")) == 0 and not tab.is_visible("It helped")
    tab.click("Record the call")
    expect tab.value("On which day?") == "9999-12-31" and file_for(ann, case_id).history.size == 2
  })
}

test "a farmer who can't tell once the wait is over is rung again in three days"
    with scenarios, test_tabs {
  play(() => {
    Office { ann, book, case_id, .. } = take Office()
    give(ann, case_id, book.neem)
    wait_until(9)
    tab = ann.open_tab("/cases/{case_id}")
    tab.click("Take the callback")
    tab.click("Yes")
    tab.type("On which day?", "2027-03-02")
    tab.click("Can't tell yet")
    tab.click("Record the call")
    expect tab.texts(css(".callback-bar p > *")) == ["Nobody holds this callback", "Due Mar 12"]
    expect tab.texts(css(".track .done b")) == ["Mar 1", "Mar 2", "Mar 9"]
    expect last_line_in(tab)[0] == "Tried it on Mar 2"
    tab.visit("/results/{book.neem}")
    expect totals_in(tab) == "1 = 0 + 0 + 0 + 1 + 0"
  })
}

test "before any advice, a callback can be put back, or go unanswered" with scenarios, test_tabs {
  play(() => {
    Office { ann, case_id, .. } = take Office()
    tab = ann.open_tab("/cases/{case_id}")
    expect tab.is_visible("0712 345 678")
    tab.click("Put it back")
    expect not tab.is_visible("0712 345 678") and tab.is_visible("Due today")
    expect tab.texts(css(".history strong")) == ["The farmer rang"]

    tab.click("Take the callback")
    tab.click("No answer")
    tab.click("Callbacks")
    tab.click("Coming up (1)")
    expect tab.texts(css(".queue .who a, .queue small span, .queue .due"))
      == ["Grace", "They're waiting for advice", "1 unanswered call", "Due tomorrow"]
  })
}

test "a call that's half entered outlasts its adviser's being disabled and enabled"
    with scenarios, test_tabs {
  set_time_limit(2m)
  play(() => {
    Office { sam, ann, ann_id, book, case_id, .. } = take Office()
    give(ann, case_id, book.neem)
    tab = ann.open_tab("/cases/{case_id}")
    for target in ["Take the callback", "They couldn't", "Weather"] { tab.click(target) }
    tab.type("Note", "Rain all week")
    sam.send(Server.people.set_disabled(ann_id, true))
    expect becomes_true(90s, () => tab.is_visible("Your session has ended."))
    expect not tab.is_visible("Grace")

    sam.send(Server.people.set_disabled(ann_id, false))
    sign_in_by_form(tab, "ann", "a-password")
    expect tab.value("Note") == "Rain all week"
    tab.click("Record the call")
    expect last_line_in(tab) == ["Couldn't try it: Weather", "Rain all week", "Mar 1 · ann"]
  })
}
