// In the Village and Problem fields, typing an option's whole name chooses it.
import test_tabs { BrowserTab, css }
import server/scenarios
import ./cases
import ./main { play }
import ./problems { Topic }
import ./testing/office { Office }
import ./testing/screens { enter_name }
import ./testing/spellings { Style, Word, spellings }
import ./testing/steps { add_farmer, give, open_for }

const refusal = "Choose one of the options."

// Gives how often advice was given in that village, or else the refusal.
fn given_in(tab: BrowserTab, village: Str) -> Text {
  enter_name(tab, village)
  tab.click("Show")
  (tab.texts(css(".field-error")) + tab.texts(css(".figures dd")))[0]
}

test "a village is chosen by its whole name, though it was saved with stray characters"
    with scenarios, test_tabs {
  set_time_limit(2m)
  play(() => {
    Office { ann, book, .. } = take Office()
    for i, village in ["Saboti ", "Moi  Bridge", "Ki\u{200b}minini", "Saboti"] {
      give(ann, open_for(ann, book.worm, "Farmer {i}", village), book.neem)
    }

    tab = ann.open_tab(each("/results", "/results/{book.neem}"))
    typed = ["Saboti", "Moi Bridge", "saboti ", "Kiminini", "Sab", "Nowhere"]
    expect typed.map(village => given_in(tab, village)) == ["2", "1", "2", "1", refusal, refusal]
  })
}

test "no village is kept apart from one that's called that, in any spelling"
    with scenarios, test_tabs {
  play(() => {
    Office { ann, book, .. } = take Office()
    for i, village in ["No\u{200b} village ", "", ""] {
      give(ann, open_for(ann, book.worm, "Farmer {i}", village), book.neem)
    }

    tab = ann.open_tab("/results")
    expect (given_in(tab, "no  village"), given_in(tab, "“No village”")) == ("2", "1")
  })
}

test "a problem is chosen by its whole name, though it was saved with stray spaces"
    with scenarios, test_tabs {
  play(() => {
    Office { ann, grace, .. } = take Office()
    _ = ann.send(Server.problems.add(Topic { crop: "Beans ", name: "Leaf  rust" }))
    tab = ann.open_tab("/farmers/{grace}")
    for typed in ["Leaf rust", "Beans: Leaf", "Beans: Leaf rüst"] {
      enter_name(tab, typed)
      tab.click("Open the case")
      expect tab.texts(css(".field-error")) == [refusal]
    }

    enter_name(tab, "Beans: Leaf rust")
    tab.click("Open the case")
    expect tab.texts(css("h1")) == ["Beans : Leaf rust"]
  })
}

test "villages that differ by an accent are each chosen by their own name"
    with scenarios, test_tabs {
  play(() => {
    Office { ann, book, .. } = take Office()
    for i, village in ["Mũrang'a", "Murang'a", "Murang'a"] {
      give(ann, open_for(ann, book.worm, "Farmer {i}", village), book.neem)
    }

    tab = ann.open_tab("/results")
    expect (given_in(tab, "Mu\u{303}rang'a"), given_in(tab, "murang'a")) == ("1", "2")
  })
}

test "a space matters before any colon but the crop's" with scenarios, test_tabs {
  play(() => {
    Office { ann, grace, .. } = take Office()
    _ = ann.send(Server.problems.add(Topic { crop: "Beans", name: "Rust : early" }))
    tab = ann.open_tab("/farmers/{grace}")
    for typed in ["Beans: Rust: early", "Beans:Rust : early"] {
      enter_name(tab, typed)
      tab.click("Open the case")
      expect tab.texts(css(".field-error")) == [refusal]
    }

    enter_name(tab, "Beans : Rust : early")
    tab.click("Open the case")
    expect tab.texts(css("h1")) == ["Beans: Rust : early"]
  })
}

// Beside each name is a longer one that begins with it, and whose figures differ.
test "each field takes any spelling of a whole name, and refuses part of one"
    with scenarios, test_tabs {
  set_time_limit(5m)
  play(() => {
    Office { ann, book, .. } = take Office()
    words = [Word.cafe, :bengali, :tamil, :korean, :german]
    saved = spellings()[each(0..Style.all.size)].of(words)
    for i, village in ["{saved} east", saved, saved] {
      give(ann, open_for(ann, book.worm, "Farmer {i}", village), book.neem)
    }

    tab = ann.open_tab("/")
    for address in ["/results", "/results/{book.neem}"] {
      tab.visit(address)
      for spelling in spellings() {
        expect (spelling, given_in(tab, spelling.of(words))) == (spelling, "2")
        tab.click("Clear")
      }

      expect given_in(tab, spellings()[0].of(words[1..])) == refusal
    }

    for name in ["{saved} east", saved] {
      _ = ann.send(Server.problems.add(Topic { crop: saved, name }))
    }

    for i, spelling in spellings() {
      farmer_id = add_farmer(ann, "Caller {i}")
      tab.visit("/farmers/{farmer_id}")
      enter_name(tab, "{spelling.of(words)}: {spelling.of(words)}")
      tab.click("Open the case")
      opened = ann.send(Server.cases.of_farmer(farmer_id)).map(case => copy case.problem)
      expect (spelling, opened) == (spelling, ["{saved}: {saved}"])
    }
  })
}
