// A search finds a name however either of them was typed or pasted.
import test_tabs { BrowserTab, css }
import server/scenarios { TestClient, wait }
import ./callbacks { Office, give }
import ./main { play }
import ./problems { Topic }
import ./recommendations { guidance_for }
import ./season { open_for }

// Types in a screen's search box, and returns what the screen then lists.
fn search(tab: BrowserTab, address: Str, typed: Str) -> List<Text> {
  tab.visit(address)
  tab.type(css("main input[type=search]"), typed)
  wait(1s)
  tab.texts(css(".row-link, .village, .chapter h2"))
}

fn expect_farmers(tab: BrowserTab, typed: Str, names: List<Text>) {
  for address in ["/farmers", "/cases"] {
    expect (address, typed, search(tab, address, typed)) == (address, typed, names)
  }
}

test "a farmer is found by a name that was typed on another keyboard" with scenarios, test_tabs {
  set_time_limit(2m)
  play(() => {
    Office { ann, book, .. } = take Office()
    (one, other) = (
      ["রি\u{9df}া", "க\u{bca}டி", "खे\u{95c}ा"],
      ["রিয\u{9bc}া", "க\u{bc6}\u{bbe}டி", "खेड\u{93c}ा"],
    )
    (saved, typed) = if each(false, true) { (other, one) } else { (one, other) }
    for (name, village) in [(saved[0], "Kitale"), (saved[1], "Kitale"), ("Asha", saved[2])] {
      _ = open_for(ann, book.worm, name, village)
    }

    tab = ann.open_tab("/")
    expect_farmers(tab, typed[0], [saved[0]])
    expect_farmers(tab, typed[1], [saved[1]])
    expect_farmers(tab, typed[2], ["Asha"])
  })
}

test "a problem is found by a name that was typed on another keyboard" with scenarios, test_tabs {
  play(() => {
    Office { sam, ann, grace, .. } = take Office()
    (name, typed) = ("গো\u{9dc}া পচা", "গোড\u{9bc}া")
    rot = sam.send(Server.problems.add(Topic { crop: "Rice", name }))
    _ = sam.send(Server.recommendations.add(rot, guidance_for("Drain the field", 5)))
    tab = ann.open_tab("/")
    expect search(tab, "/advice", typed) == ["Rice: {name}"]
    expect search(tab, "/results", typed) == ["Drain the field"]
    tab.visit("/farmers/{grace}")
    tab.type("Problem", typed)
    expect tab.texts(css("[role=option]")) == ["Rice: {name}"]
  })
}

test "a search ignores accents and characters that can't be seen" with scenarios, test_tabs {
  set_time_limit(2m)
  play(() => {
    Office { ann, book, .. } = take Office()
    ali = "علی\u{200c}رضا"
    for (name, village) in [
      ("Otieno", "Ki\u{200b}minini"),
      (ali, "Kitale"),
      ("Wanjikũ", "Kitale"),
    ] {
      _ = open_for(ann, book.worm, name, village)
    }

    tab = ann.open_tab("/")
    for typed in ["Kiminini", "kimin", "Oti\u{200b}eno"] { expect_farmers(tab, typed, ["Otieno"]) }
    expect_farmers(tab, "علیرضا", [ali])
    expect_farmers(tab, "wanjiku", ["Wanjikũ"])
    expect_farmers(tab, "Otiena", [])
  })
}

test "the table of villages finds the row for no village by its label" with scenarios, test_tabs {
  play(() => {
    Office { ann, book, case_id, .. } = take Office()
    for id in [case_id, open_for(ann, book.worm, "Tess", "")] { give(ann, id, book.neem) }
    expect search(ann.open_tab("/"), "/results/{book.neem}", "No village") == ["No village"]
  })
}
