// A case's screen, as the advisers use it.
import test_tabs { css }
import server/scenarios { becomes_true, wait }
import ./callbacks { Office }
import ./farmers { add_farmer }
import ./main { play }

test "an adviser records a problem and the advice that they gave" with scenarios, test_tabs {
  play(() => {
    Office { bo, .. } = take Office()
    tab = bo.open_tab("/farmers/{add_farmer(bo, "Juma", "+254 733 000 111")}")
    tab.type("Problem", "Maize: Armyworm")
    tab.type("What the farmer sees", "Ragged leaves")
    tab.click("Open the case")
    expect tab.attribute("+254 733 000 111", "href") == "tel:+254733000111"

    tab.click("Give this advice")
    expect tab.is_visible("Choose the advice that you gave.")
    tab.click(css("label", showing: "Put ash in the whorl"))
    tab.click("Give this advice")
    expect tab.texts(css(".callback-bar p > *")) == ["Nobody holds this callback", "Due Mar 4"]
    expect tab.texts(css(".history li > *")) == [
      "The farmer rang",
      "Ragged leaves",
      "Mar 1 · bo",
      "Advised: Put ash in the whorl",
      "Mar 1 · bo",
    ]

    tab.click("Juma")
    expect tab.texts(css(".list a, .list span"))
      == ["Maize: Armyworm", "Mar 1, 2027", "Put ash in the whorl", "Not tried yet"]
  })
}

test "a problem that isn't listed can be added during the call" with scenarios, test_tabs {
  play(() => {
    Office { bo, grace, .. } = take Office()
    tab = bo.open_tab("/farmers/{grace}")
    tab.click("It isn't listed")
    tab.type("Crop", "Beans")
    tab.type("Name of the problem", "Rust")
    tab.click("Add the problem")
    tab.click("Open the case")
    expect tab.texts(css("h1")) == ["Beans: Rust"]
    expect tab.has_text(css("main"), "The book has no more advice for this problem.")
  })
}

test "each adviser's screen follows who holds the callback" with scenarios, test_tabs {
  play(() => {
    Office { sam, ann, bo, case_id, .. } = take Office()
    (sams, anns, bos) = (
      sam.open_tab("/cases/{case_id}"),
      ann.open_tab("/cases/{case_id}"),
      bo.open_tab("/cases/{case_id}"),
    )
    expect bos.is_visible("ann holds this callback") and bos.count(css("main button")) == 0
    sams.click("Free it")
    wait(5s)
    bos.click("Take the callback")
    expect becomes_true(5s, () => anns.is_visible("bo holds this callback"))
    expect bos.is_visible("0712 345 678") and not anns.is_visible("0712 345 678")
  })
}
