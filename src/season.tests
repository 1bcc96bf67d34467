// testing/season.tests says what happened in March, and screens.tests how the figures are written.
import test_tabs { css }
import server/scenarios
import ./callbacks
import ./choices { Choice }
import ./main { play }
import ./results
import ./testing/screens { rows_in, totals_in }
import ./testing/season { Season }
import ./testing/steps { give_up, move_farmer, open_for }

// ## Given and lost

test "all the advice that was given is accounted for, with the lost by their reasons"
    with scenarios, test_tabs {
  play(() => {
    tab = Season().ann.open_tab("/results")
    expect rows_in(tab) == [
      "Spray soapy water 1 = 0 + 0 + 1 + 0 + 0",
      "Spray neem 6 = 1 + 1 + 1 + 2 + 1",
      "Put ash in the whorl 1 = 0 + 1 + 0 + 0 + 0",
    ]
    expect totals_in(tab) == "8 = 1 + 2 + 2 + 2 + 1" and tab.is_visible("33%")
    expect tab.texts(css(".losses > *")) == ["The farmer can't be reached", "1"]
  })
}

test "lost advice is followed again when its case is reopened, and a mistake counts nowhere"
    with scenarios, test_tabs {
  play(() => {
    Season { ann, book, omar, juma, .. } = take Season()
    tab = ann.open_tab("/results/{book.neem}")
    ann.send(Server.callbacks.reopen(omar))
    tab.reload()
    expect totals_in(tab) == "6 = 1 + 1 + 1 + 3 + 0" and tab.count(css(".losses > *")) == 0

    give_up(ann, omar, :mistake)
    tab.reload()
    expect totals_in(tab) == "5 = 1 + 1 + 1 + 2 + 0"

    ann.send(Server.callbacks.reopen(omar))
    give_up(ann, omar, :referred)
    tab.reload()
    expect totals_in(tab) == "6 = 1 + 1 + 1 + 2 + 1"
    expect tab.texts(css(".losses > *")) == ["Passed to a field officer", "1"]

    before = ann.send(Server.results.overview(Choice {}))
    give_up(ann, juma, :mistake)
    expect ann.send(Server.results.overview(Choice {})) == before
  })
}

// ## By village

test "a recommendation's page has its figures for each village where it was given"
    with scenarios, test_tabs {
  play(() => {
    Season { ann, book, .. } = take Season()
    tab = ann.open_tab("/results/{book.neem}")
    expect rows_in(tab) == [
      "Kitale 2 = 1 + 1 + 0 + 0 + 0",
      "Saboti 3 = 0 + 0 + 1 + 1 + 1",
      "No village 1 = 0 + 0 + 0 + 1 + 0",
    ]
    expect tab.texts(css("tbody .badge"))
      == ["Not sold nearby × 1", "The farmer can't be reached × 1"]

    // Only Juma had it then, but the village is still spelled as Grace has it.
    tab.visit("/results/{book.neem}?first=2027-03-03&last=2027-03-15")
    expect rows_in(tab) == ["Kitale 1 = 0 + 1 + 0 + 0 + 0"]
    tab.visit("/results/{book.ash}?no_village=true")
    expect tab.is_visible("It wasn't given in any village.")
  })
}

test "correcting a farmer's village moves their figures" with scenarios, test_tabs {
  play(() => {
    Season { sam, ann, book, rose, .. } = take Season()
    move_farmer(sam, rose, "kitale")
    tab = ann.open_tab("/results/{book.neem}")
    expect rows_in(tab) == [
      "Kitale 4 = 1 + 1 + 1 + 1 + 0",
      "Saboti 1 = 0 + 0 + 0 + 0 + 1",
      "No village 1 = 0 + 0 + 0 + 1 + 0",
    ]

    tab.visit("/results")
    expect totals_in(tab) == "8 = 1 + 2 + 2 + 2 + 1"
  })
}

// ## On a call

test "each suggestion says how it has done in the farmer's village, if it has an outcome there"
    with scenarios, test_tabs {
  play(() => {
    Season { ann, book, .. } = take Season()
    tab = ann.open_tab("/")
    [in_saboti, in_kitale, in_none, in_another] = ["Saboti", "kitale", " ", "Mwea"].map(village => {
      tab.visit("/cases/{open_for(ann, book.worm, "Zuri {village}", village)}")
      expect tab.texts(css(".offer .facts span:first-child"))
        == ["Helped 1 of 2 who tried it", "Helped 0 of 1 who tried it"]
      tab.texts(css(".offer strong, .local > span:first-child, .local .badge"))
    }) else panic("there are four")

    expect in_saboti == [
      "Spray neem", "In Saboti: No results yet.", "Not sold nearby × 1",
      "Put ash in the whorl", "In Saboti: Helped 0 of 1 who tried it.",
    ]
    expect in_kitale
      == ["Spray neem", "In Kitale: Helped 1 of 2 who tried it.", "Put ash in the whorl"]
    expect in_none == ["Spray neem", "Put ash in the whorl"] and in_another == in_none
  })
}
