// The example in README.md, step by step. If either changes, change the other.
import test_tabs { css, open_tab }
import server/scenarios
import ./main { play }
import ./testing/accounts { sign_in_by_form }
import ./testing/days { wait_until }
import ./testing/screens { enter_name, rows_in }

test "a newcomer lists advice, works a case and reads Results, as README.md says"
    with scenarios, test_tabs {
  set_time_limit(2m)
  play(() => {
    tab = open_tab("/")
    sign_in_by_form(tab, "admin", "a-password")

    tab.click("Advice")
    tab.click("Add a problem")
    tab.type("Crop", "Maize")
    tab.type("Name of the problem", "Armyworm")
    tab.click("Add the problem")
    for (title, days) in [("Spray neem", "7"), ("Put ash in the whorl", "3")] {
      tab.click(css("button", text: "Add advice"))
      tab.type("The advice, in a line", title)
      tab.type("Days until it shows a result", days)
      tab.click("Add the advice")
    }

    tab.click("Farmers")
    tab.click("New farmer")
    tab.type("Their name", "Grace")
    tab.type("Their phone", "0712 345 678")
    tab.type("Their village", "Kitale")
    tab.click("Add the farmer")
    enter_name(tab, "Maize: Armyworm")
    tab.click("Open the case")

    tab.click(css("label", showing: "Spray neem"))
    tab.click("Give this advice")

    for target in ["Take the callback", "They couldn't", "Cost", "Record the call"] {
      tab.click(target)
    }

    tab.click(css("label", showing: "Put ash in the whorl"))
    tab.click("Give this advice")
    tab.click("Take the callback")
    tab.click("Yes")
    tab.type("On which day?", "2027-03-01")
    expect tab.is_visible("It's too early for a result. The next callback will be due on Mar 4.")
    tab.click("Record the call")

    tab.click("Results")
    expect rows_in(tab)
      == ["Spray neem 1 = 0 + 0 + 1 + 0 + 0", "Put ash in the whorl 1 = 0 + 0 + 0 + 1 + 0"]
    expect tab.is_visible("Cost × 1")
    tab.close()

    wait_until(4)
    later = open_tab("/")
    for target in ["Take Grace, Maize: Armyworm", "It helped", "Record the call", "Results"] {
      later.click(target)
    }

    expect later.texts(css(".helped-cell")) == ["1 of 1"]
  })
}
