// In the Village and Problem fields, typing an option's whole name chooses it.
import test_tabs { BrowserTab, css }
import server/scenarios
import ./callbacks { Office, give }
import ./main { play }
import ./problems { Topic }
import ./season { open_for }

const refusal = "Choose one of the options."

// Types in the field and leaves it, without picking from the list.
fn enter(tab: BrowserTab, typed: Str) {
  tab.type(css("input[role=combobox]"), typed)
  tab.click(css("h1"))
}

// Gives how often advice was given in that village, or else the refusal.
fn given_in(tab: BrowserTab, village: Str) -> Text {
  enter(tab, village)
  tab.click("Show")
  (tab.texts(css(".field-error")) + tab.texts(css(".figures dd")))[0]
}

test "a village is chosen by its whole name, though it was saved with stray characters"
    with scenarios, test_tabs {
  set_time_limit(2m)
  play(() => {
    Office { ann, book, .. } = take Office()
    for i, village in ["Saboti ", "Moi  Bridge", "Ki\u{200b}minini", "Saboti"] {
      give(ann, open_for(ann, book.worm, "Farmer {i}", village), book.neem)
    }

    tab = ann.open_tab(each("/results", "/results/{book.neem}"))
    typed = ["Saboti", "Moi Bridge", "saboti ", "Kiminini", "Sab", "Nowhere"]
    expect typed.map(village => given_in(tab, village)) == ["2", "1", "2", "1", refusal, refusal]
  })
}

test "a problem is chosen by its whole name, though it was saved with stray spaces"
    with scenarios, test_tabs {
  play(() => {
    Office { ann, grace, .. } = take Office()
    _ = ann.send(Server.problems.add(Topic { crop: "Beans ", name: "Leaf  rust" }))
    tab = ann.open_tab("/farmers/{grace}")
    for typed in ["Leaf rust", "Beans: Leaf", "Beans: Leaf rüst"] {
      enter(tab, typed)
      tab.click("Open the case")
      expect tab.texts(css(".field-error")) == [refusal]
    }

    enter(tab, "Beans: Leaf rust")
    tab.click("Open the case")
    expect tab.texts(css("h1")) == ["Beans : Leaf rust"]
  })
}
