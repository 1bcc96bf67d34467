// Rule 15. A search finds a name however either of them was typed or pasted.
import test_tabs { BrowserTab, css }
import server/scenarios { wait }
import ./main { play }
import ./problems { Topic }
import ./recommendations
import ./testing/office { Office }
import ./testing/screens { type_name }
import ./testing/spellings { Style, Word, spellings }
import ./testing/steps { give, guidance_for, open_for }

// Types in a screen's search box, and returns what the screen then lists.
fn type_search(tab: BrowserTab, typed: Str) -> List<Text> {
  tab.type(css("main input[type=search]"), typed)
  wait(1s)
  tab.texts(css(".row-link, .village, .chapter h2"))
}

fn search(tab: BrowserTab, address: Str, typed: Str) -> List<Text> {
  tab.visit(address)
  type_search(tab, typed)
}

fn expect_farmers(tab: BrowserTab, typed: Str, names: List<Text>) {
  for address in ["/farmers", "/cases"] {
    expect (address, typed, search(tab, address, typed)) == (address, typed, names)
  }
}

test "a farmer is found by a name that was typed on another keyboard" with scenarios, test_tabs {
  set_time_limit(2m)
  play(() => {
    Office { ann, book, .. } = take Office()
    (one, other) = (
      ["রি\u{9df}া", "க\u{bca}டி", "खे\u{95c}ा"],
      ["রিয\u{9bc}া", "க\u{bc6}\u{bbe}டி", "खेड\u{93c}ा"],
    )
    (saved, typed) = if each(false, true) { (other, one) } else { (one, other) }
    for (name, village) in [(saved[0], "Kitale"), (saved[1], "Kitale"), ("Asha", saved[2])] {
      _ = open_for(ann, book.worm, name, village)
    }

    tab = ann.open_tab("/")
    expect_farmers(tab, typed[0], [saved[0]])
    expect_farmers(tab, typed[1], [saved[1]])
    expect_farmers(tab, typed[2], ["Asha"])
  })
}

test "a problem is found by a name that was typed on another keyboard" with scenarios, test_tabs {
  play(() => {
    Office { sam, ann, grace, .. } = take Office()
    (name, typed) = ("গো\u{9dc}া পচা", "গোড\u{9bc}া")
    rot = sam.send(Server.problems.add(Topic { crop: "Rice", name }))
    _ = sam.send(Server.recommendations.add(rot, guidance_for("Drain the field", 5)))
    tab = ann.open_tab("/")
    expect search(tab, "/advice", typed) == ["Rice: {name}"]
    expect search(tab, "/results", typed) == ["Drain the field"]
    tab.visit("/farmers/{grace}")
    expect type_name(tab, typed) == ["Rice: {name}"]
  })
}

test "a search ignores accents and characters that can't be seen" with scenarios, test_tabs {
  set_time_limit(2m)
  play(() => {
    Office { ann, book, .. } = take Office()
    ali = "علی\u{200c}رضا"
    for (name, village) in [
      ("Otieno", "Ki\u{200b}minini"),
      (ali, "Kitale"),
      ("Wanjikũ", "Kitale"),
    ] {
      _ = open_for(ann, book.worm, name, village)
    }

    tab = ann.open_tab("/")
    for typed in ["Kiminini", "kimin", "Oti\u{200b}eno"] { expect_farmers(tab, typed, ["Otieno"]) }
    expect_farmers(tab, "علیرضا", [ali])
    expect_farmers(tab, "wanjiku", ["Wanjikũ"])
    expect_farmers(tab, "Otiena", [])
  })
}

test "the table of villages finds the row for no village by its label" with scenarios, test_tabs {
  play(() => {
    Office { ann, book, case_id, .. } = take Office()
    for id in [case_id, open_for(ann, book.worm, "Tess", "")] { give(ann, id, book.neem) }
    expect search(ann.open_tab("/"), "/results/{book.neem}", "No village") == ["No village"]
  })
}

test "what's found in a table of results is sorted and paged, and a figure can be searched for"
    with scenarios, test_tabs {
  set_time_limit(2m)
  play(() => {
    Office { ann, book, case_id, .. } = take Office()
    give(ann, case_id, book.neem)
    villages = "abcdefghijklmnopqrstuvwxyz".chars.map(letter => "Moi {letter}")
    for i, village in villages + ["Moi b", "Moi b"] {
      give(ann, open_for(ann, book.worm, "Farmer {i}", village), book.neem)
    }

    tab = ann.open_tab("/")
    expect search(tab, "/results/{book.neem}", "MOI") == villages[..25]
    tab.click("Next page")
    expect tab.texts(css(".village")) == ["Moi z"] and tab.is_visible("26–26 of 26")
    for _ in 0..2 { tab.click(css("th button", showing: "Given")) }
    expect tab.texts(css(".village"))[..2] == ["Moi b", "Moi a"]
    tab.click("Reset")
    expect tab.is_visible("1–25 of 27")
    expect search(tab, "/results/{book.neem}", "3") == ["Moi b"]
  })
}

// ## Any two spellings

type Input = search_box | name_field

// Saves the name once each as a farmer, a village, a crop, a problem and some advice. Each has a
// case of its own, in which advice is given.
fn save_as_everything(office: Office, name: Str) {
  Office { sam, book, .. } = office
  give(sam, open_for(sam, book.worm, name, "Kitale"), book.neem)
  give(sam, open_for(sam, book.worm, "Juma", name), book.neem)
  for (farmer, topic, title) in [
    ("Rose", Topic { crop: name, name: "Wilt" }, "Uproot"),
    ("Omar", Topic { crop: "Beans", name }, "Burn"),
    ("Tess", Topic { crop: "Beans", name: "Aphids" }, name),
  ] {
    problem_id = sam.send(Server.problems.add(topic))
    advice_id = sam.send(Server.recommendations.add(problem_id, guidance_for(title, 5)))
    give(sam, open_for(sam, problem_id, farmer, "Kitale"), advice_id)
  }
}

test "every search finds a name by any spelling of it, and not by another name"
    with scenarios, test_tabs {
  set_time_limit(5m)
  play(() => {
    (office, words) = (Office(), [Word.cafe, :bengali, :tamil, :korean, :german])
    save_as_everything(office, spellings()[each(0..Style.all.size)].of(words))
    tab = office.ann.open_tab("/")
    for (address, input, count) in [
      ("/farmers", Input.search_box, 2),
      ("/cases", :search_box, 5),
      ("/advice", :search_box, 3),
      ("/results", :search_box, 3),
      ("/results", :name_field, 1),
      ("/results/{office.book.neem}", :search_box, 1),
      ("/results/{office.book.neem}", :name_field, 1),
      ("/farmers/{office.grace}", :name_field, 2),
    ] {
      tab.visit(address)
      for (typed, wanted) in spellings().map(it => (it.of(words), count)) + [("leaf café", 0)] {
        found = if input is :name_field { type_name(tab, typed) } else { type_search(tab, typed) }
        expect (address, typed, found.size) == (address, typed, wanted)
      }
    }
  })
}

test "a problem is found by its whole label, though its crop was saved with a space after it"
    with scenarios, test_tabs {
  play(() => {
    Office { ann, grace, .. } = take Office()
    rust = ann.send(Server.problems.add(Topic { crop: "Beans \u{200b}", name: "Rust" }))
    _ = open_for(ann, rust, "Juma", "Kitale")
    tab = ann.open_tab("/")
    expect search(tab, "/cases", "Beans: Rust") == ["Juma"]
    expect search(tab, "/advice", "Beans: Rust").size == 1
    tab.visit("/farmers/{grace}")
    expect type_name(tab, "Beans: Rust").size == 1
  })
}
