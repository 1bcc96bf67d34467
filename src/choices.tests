// testing/season.tests says what happened in March, and screens.tests how the figures are written.
import test_tabs { BrowserTab, css }
import server/scenarios
import ./farmers { Details }
import ./main { play }
import ./problems { Topic }
import ./recommendations
import ./results
import ./testing/screens { name_field, options_in, pick_name, rows_in, totals_in, type_name }
import ./testing/season { Season }
import ./testing/steps { guidance_for, move_farmer, open_for }

fn choose_days(tab: BrowserTab, first: Str, last: Str) {
  tab.type("First day", first)
  tab.type("Last day", last)
  tab.click("Show")
}

fn choose_village(tab: BrowserTab, typed: Str, label: Str) {
  pick_name(tab, typed, label)
  tab.click("Show")
}

test "advice belongs to the day that it was entered, and both days are included"
    with scenarios, test_tabs {
  play(() => {
    tab = Season().ann.open_tab("/results")
    choose_days(tab, "2027-03-01", "2027-03-15")
    expect rows_in(tab)[1] == "Spray neem 5 = 1 + 1 + 1 + 1 + 1"
    expect totals_in(tab) == "6 = 1 + 2 + 1 + 1 + 1"
    expect tab.address() == "/results?first=2027-03-01&last=2027-03-15"

    choose_days(tab, "2027-03-16", "")
    expect totals_in(tab) == "2 = 0 + 0 + 1 + 1 + 0"
    expect rows_in(tab)[2] == "Put ash in the whorl 0 = 0 + 0 + 0 + 0 + 0"

    choose_days(tab, "2027-03-02", "2027-03-02")
    tab.reload()
    expect totals_in(tab) == "1 = 0 + 0 + 0 + 1 + 0" and tab.value("Last day") == "2027-03-02"

    tab.click("Clear")
    expect totals_in(tab) == "8 = 1 + 2 + 2 + 2 + 1"
    expect (tab.address(), tab.value("First day"), tab.value("Last day")) == ("/results", "", "")
  })
}

test "days that make no period are refused, in the form and in an address"
    with scenarios, test_tabs {
  play(() => {
    Season { ann, book, .. } = take Season()
    tab = ann.open_tab("/")
    for page in ["/results", "/results/{book.neem}"] {
      tab.visit("{page}?first=2027-03-16&last=2027-03-15")
      expect tab.texts(css("h1")) == ["The last day can't be before the first."]
      tab.visit("{page}?first=2027-02-30")
      expect tab.texts(css("h1")) == ["The first day isn't a day that exists."]

      tab.visit(page)
      choose_days(tab, "2027-03-16", "2027-03-15")
      expect tab.texts(css(".field-error")) == ["The last day can't be before the first."]
      expect tab.address() == page
    }
  })
}

test "February 30, typed into the form, isn't taken for no day" with scenarios, test_tabs {
  play(() => {
    tab = Season().ann.open_tab("/results?last=2027-03-15")
    tab.focus("First day")
    for key in "02302027".chars { tab.press("{key}") }
    tab.type("Last day", "2027-03-20")
    tab.click("Show")
    expect tab.count(css(".field-error")) == 1 and tab.address() == "/results?last=2027-03-15"

    tab.click("Clear")
    expect tab.count(css(".field-error")) == 0
    choose_days(tab, "", "2027-03-01")
    expect tab.address() == "/results?last=2027-03-01"
  })
}

test "a crop and a village narrow Results, and the village goes on to a recommendation's page"
    with scenarios, test_tabs {
  play(() => {
    Season { sam, ann, book, .. } = take Season()
    tab = ann.open_tab("/results")
    tab.click(name_field())
    expect options_in(tab) == ["Kitale", "Saboti", "No village"]
    tab.type(css("[name=crop]"), "Maize")
    choose_village(tab, "tal", "Kitale")
    tab.click(name_field())
    expect options_in(tab).size == 3
    tab.press("escape")
    expect totals_in(tab) == "2 = 1 + 1 + 0 + 0 + 0"
    expect rows_in(tab)
      == ["Spray neem 2 = 1 + 1 + 0 + 0 + 0", "Put ash in the whorl 0 = 0 + 0 + 0 + 0 + 0"]

    tab.click("Spray neem")
    expect tab.address() == "/results/{book.neem}?village=Kitale"
    for reader in [copy tab, sam.open_tab(tab.address())] {
      expect totals_in(reader) == "2 = 1 + 1 + 0 + 0 + 0" and reader.value(name_field()) == "Kitale"
      expect reader.texts(css(".list a")) == ["Juma", "Grace"]
    }

    choose_days(tab, "", "2027-03-14")
    expect totals_in(tab) == "1 = 1 + 0 + 0 + 0 + 0" and tab.texts(css(".list a")) == ["Grace"]
    choose_village(tab, "no", "No village")
    expect totals_in(tab) == "1 = 0 + 0 + 0 + 1 + 0" and tab.count(css(".list a")) == 0
    tab.type(name_field(), "")
    tab.press("escape")
    tab.click("Show")
    expect totals_in(tab) == "4 = 1 + 0 + 1 + 1 + 1"
  })
}

test "the search box narrows only the rows" with scenarios, test_tabs {
  play(() => {
    tab = Season().ann.open_tab("/results?village=saboti")
    tab.type("Search", "whorl")
    scenarios.wait(1s)
    expect rows_in(tab) == ["Put ash in the whorl 1 = 0 + 1 + 0 + 0 + 0"]
    expect totals_in(tab) == "4 = 0 + 1 + 1 + 1 + 1" and tab.value(name_field()) == "Saboti"
  })
}

test "a village or a crop that nobody has gives zeros, and stays chosen" with scenarios, test_tabs {
  play(() => {
    tab = Season().ann.open_tab("/results?village=Endebess")
    tab.click("Show")
    expect totals_in(tab) == "0 = 0 + 0 + 0 + 0 + 0" and rows_in(tab).size == 3
    expect tab.value(name_field()) == "Endebess"

    tab.visit("/results?crop=Rice")
    tab.click("Show")
    expect totals_in(tab) == "0 = 0 + 0 + 0 + 0 + 0" and tab.value(css("[name=crop]")) == "Rice"
    expect tab.is_visible("The book has no advice for that crop.")
  })
}

test "a village can have any name, and is still kept apart in an address"
    with scenarios, test_tabs {
  play(() => {
    Season { sam, ann, omar, .. } = take Season()
    awkward = [("No village", "“No village”"), (" A&b=c+d #5%/? ", "A&b=c+d #5%/?")]
    for (village, label) in awkward {
      move_farmer(sam, omar, village)
      tab = ann.open_tab("/results")
      choose_village(tab, label, label)
      tab.reload()
      tab.click("Show")
      tab.click("Spray neem")
      expect totals_in(tab) == "1 = 0 + 0 + 0 + 0 + 1"
      choose_village(tab, "No village", "No village")
      expect totals_in(tab) == "1 = 0 + 0 + 0 + 1 + 0"
      tab.close()
    }
  })
}

test "each village and crop is offered once, by name, as it was first spelled" with scenarios {
  play(() => {
    Season { sam, book, grace, .. } = take Season()
    for i, village in ["Mwea", "mũrang'a", "MŨRANG'A", "\u{200b}", "  saboti"] {
      _ = open_for(sam, book.worm, "Farmer {i}", village)
    }

    borer = sam.send(Server.problems.add(Topic { crop: "MAIZE ", name: "Aphids" }))
    _ = sam.send(Server.recommendations.add(borer, guidance_for("Wait", 1)))
    listed = sam.send(Server.choices.offered(Choice { crop: "maize" }))
    expect listed.villages == ["Kitale", "mũrang'a", "Mwea", "Saboti", ""]
    expect listed.crops == ["Beans", "Maize"] and listed.chosen.crop == "Maize"
    expect sam.send(Server.results.overview(listed.chosen)).rows.size == 3

    // Grace was added first, and leaves Kitale to Juma.
    move_farmer(sam, grace, "SABOTI")
    expect sam.send(Server.choices.offered(Choice {})).villages
      == ["KITALE", "mũrang'a", "Mwea", "SABOTI", ""]
  })
}

test "a village is found among 500 by part of its name" with scenarios, test_tabs {
  set_time_limit(5m)
  play(() => {
    Season { ann, .. } = take Season()
    for number in 0..497 {
      details = Details {
        name: "Farmer {number}",
        village: "Kanyo {number}",
        phone: "0712 345 678",
      }

      _ = ann.send(Server.farmers.add(details))
    }

    tab = ann.open_tab("/results")
    tab.click(name_field())
    expect options_in(tab).size == 500
    expect type_name(tab, "BOT") == ["Saboti"]
    choose_village(tab, "BOT", "Saboti")
    expect totals_in(tab) == "4 = 0 + 1 + 1 + 1 + 1"
  })
}
