// In `busy_office`, neem helped Juma and failed Rose. Omar and Lila couldn't afford it, and the
// weather stopped Tess. Paul and Zuri are still waiting on it, and Noor's case was closed.
// Ash helped Omar and Lila and failed Rose, and Tess hasn't said.
import calls { Edit }
import test_tabs { css }
import server/scenarios { wait }
import ./callbacks
import ./line
import ./main { play }
import ./testing/accounts { signed_in }
import ./testing/office { Office, busy_office }
import ./testing/steps { add_farmer, give, open_for, ring }

test "successes are counted only among those who tried, beside what stopped the rest"
    with scenarios, test_tabs {
  play(() => {
    tab = busy_office().bo.open_tab("/results")
    expect tab.texts(css(".figures dd")) == ["12", "1", "3", "2", "60%", "3"]
    expect tab.is_visible("Still following 3 cases.")
    expect tab.texts(css(".barriers > *")) == ["Cost", "2", "Weather", "1"]
    expect tab.texts(css("tbody .row-link")) == ["Spray neem", "Put ash in the whorl"]
    expect tab.texts(css(".helped-cell")) == ["1 of 2", "2 of 3"]
    expect tab.texts(css("tbody .badge, tbody .muted"))
      == ["Cost × 2", "Weather × 1", "The farmer can't be reached × 1", "None"]
    expect tab.texts(css("tbody td:nth-last-child(2)")) == ["2", "1"]

    expect tab.attribute(css(".score .success-bar .helped"), "style") == "flex-grow: 3;"
    expect tab.attribute(css(".score .success-bar .failed"), "style") == "flex-grow: 2;"
    expect tab.attribute(css(".barriers dd:last-child span"), "style") == "width: 33%;"
  })
}

test "a recommendation's page has its own figures, and what each farmer said"
    with scenarios, test_tabs {
  play(() => {
    tab = busy_office().bo.open_tab("/results")
    tab.click("Spray neem")
    expect tab.texts(css(".figures dd")) == ["8", "1", "1", "1", "50%", "3"]
    expect tab.texts(css(".list a, .list q, .list .badge")) == [
      "Rose",
      "Didn't help",
      "Juma",
      "Helped",
      "Tess",
      "Couldn't try: Weather",
      "Lila",
      "Couldn't try: Cost",
      "Omar",
      "It's 900 a bottle",
      "Couldn't try: Cost",
    ]

    tab.back()
    tab.click("Put ash in the whorl")
    expect tab.texts(css(".list a, .list q, .list .badge"))
      == ["Rose", "Didn't help", "Lila", "Helped", "Omar", "Helped"]
  })
}

test "advice that nobody has tried has no success rate" with scenarios, test_tabs {
  play(() => {
    tab = Office().bo.open_tab("/results")
    expect tab.texts(css(".figures dd")) == ["0", "0", "0", "0", "–", "0"]
  })
}

test "a suggestion shows the same record as the results do" with scenarios, test_tabs {
  play(() => {
    Office { ann, case_id, .. } = take busy_office()
    tab = ann.open_tab("/cases/{case_id}")
    expect tab.texts(css(".offer strong, .offer .facts span, .offer > .chips .badge")) == [
      "Put ash in the whorl", "Helped 2 of 3 who tried it", "Shows in 3 days",
      "Spray neem", "Helped 1 of 2 who tried it", "Shows in 7 days", "Cost × 2", "Weather × 1",
    ]
  })
}

test "of two reports on one day, the later is listed first" with scenarios, test_tabs {
  play(() => {
    Office { ann, book, case_id, .. } = take Office()
    jumas = ann.send(Server.callbacks.open(add_farmer(ann, "Juma"), book.worm, ""))
    for id in [case_id, jumas] { give(ann, id, book.neem) }
    ring(ann, jumas, :ended(:not_tried(:cost)))
    wait(2h)
    ring(ann, case_id, :ended(:not_tried(:weather)))
    expect ann.open_tab("/results/{book.neem}").texts(css(".list a, .list .badge"))
      == ["Grace", "Couldn't try: Weather", "Juma", "Couldn't try: Cost"]
  })
}

type Turn = Int where 0 <= it <= 2

// Halfway through, the line's calendar goes back a day.
test "the newest fifty reports are listed as they were recorded, whatever their cases and days" (
  turns: List<Turn>,
) with scenarios {
  set_time_limit(2m)
  play(() => {
    Office { ann, book, .. } = take Office()
    ids = ["Juma", "Rose", "Omar"].map(name => {
      ann.send(Server.callbacks.open(add_farmer(ann, name), book.worm, ""))
    })

    for number in 0..54 {
      if number == 27 {
        _ = signed_in("admin").send(Server.line.set_time_zone(Edit.of("UTC", "Pacific/Honolulu")))
      }

      id = ids[turns.get(number) else number % 3]
      give(ann, id, if number == 40 { book.ash } else { book.neem })
      ring(ann, id, :ended(:not_tried(:cost)), "{number}")
    }

    expect ann.send(Server.results.detail(book.neem, Choice {})).latest.map(report => report.note)
      == List.filled_by(51, age => "{53 - age}").filter(note => note != "40")
  })
}

test "the fifty reports are the newest within the choice, however many are newer" with scenarios {
  set_time_limit(2m)
  play(() => {
    Office { ann, book, case_id, .. } = take Office()
    roses = open_for(ann, book.worm, "Rose", "Saboti")
    for (id, count) in [(roses, 51), (case_id, 50)] {
      for number in 0..count {
        give(ann, id, book.neem)
        ring(ann, id, :ended(:not_tried(:cost)), "{number}")
      }

      wait(24h)
    }

    for choice in [Choice { village: "saboti" }, Choice { last: "2027-03-01" }] {
      latest = ann.send(Server.results.detail(book.neem, choice)).latest
      expect latest.map(it => "{it.farmer} {it.note}")
        == List.filled_by(50, age => "Rose {50 - age}")
    }
  })
}
