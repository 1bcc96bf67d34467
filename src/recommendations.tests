import test_tabs { css }
import server/scenarios
import ./main { play }
import ./problems { Topic }
import ./testing/accounts { invited }
import ./testing/office { Office, write_sample_book }
import ./testing/steps { guidance_for }

test "a senior writes, corrects and retires advice" with scenarios, test_tabs {
  play(() => {
    tab = invited("sam", :senior).0.open_tab("/advice")
    tab.click("Add a problem")
    tab.type("Crop", "Maize")
    tab.type("Name of the problem", "Worm")
    tab.click("Add the problem")
    tab.click("Rename Maize: Worm")
    tab.type("Name of the problem", "Armyworm")
    tab.click("Save")

    tab.click("Add advice for Maize: Armyworm")
    tab.type("The advice, in a line", "Spray neem")
    tab.type("Days until it shows a result", "0")
    tab.click("Add the advice")
    expect tab.is_visible("Enter a number of days from 1 to 365.")
    tab.type("Days until it shows a result", "7")
    tab.click("Add the advice")
    expect tab.texts(css(".chapter .badge")) == ["Shows in 7 days"]

    tab.click("Edit Spray neem")
    tab.type("Days until it shows a result", "1")
    tab.click("Save")
    tab.click("Retire Spray neem")
    expect tab.texts(css(".chapter .badge")) == ["Retired", "Shows in 1 day"]
  })
}

test "a phone adviser can search the book, but can't change it" with scenarios, test_tabs {
  play(() => {
    (book, ann) = (write_sample_book(invited("sam", :senior).0), invited("ann").0)
    _ = ann.send(Server.problems.add(Topic { crop: "Beans", name: "Rust" }))
    tab = ann.open_tab("/advice")
    expect tab.texts(css(".chapter h2")) == ["Beans: Rust", "Maize: Armyworm"]
    tab.type("Search", "NEEM maize")
    expect tab.texts(css(".chapter h2")) == ["Maize: Armyworm"]

    expect tab.count(css(".chapter button")) == 0
    expect ann.send(Server.recommendations.add(book.worm, guidance_for("Wait", 1))) fails e
      and e.kind is :forbidden
    expect ann.send(Server.recommendations.set_retired(book.neem, true)) fails e
      and e.kind is :forbidden
  })
}

test "advice isn't listed twice, or edited from a screen that's behind" with scenarios {
  play(() => {
    (sam, _) = invited("sam", :senior)
    (book, neem) = (write_sample_book(sam), guidance_for("Spray neem", 7))
    expect sam.send(Server.recommendations.add(book.worm, guidance_for("spray NEEM ", 2))) fails e
      and e.message == "That advice is already listed for this problem."

    _ = sam.send(
      Server.recommendations.reword(book.neem, Edit.of(neem, guidance_for("Spray neem", 9)))
    )
    late_edit = Edit.of(neem, guidance_for("Spray neem", 5))
    expect sam.send(Server.recommendations.reword(book.neem, late_edit)) fails e
      and e.code == "changed_elsewhere"
  })
}

test "a case that's out of advice leads to its problem, where a senior restores some"
    with scenarios, test_tabs {
  set_time_limit(2m)
  play(() => {
    Office { sam, book, case_id, .. } = take Office()
    _ = sam.send(Server.problems.add(Topic { crop: "Beans", name: "Rust" }))
    for id in [book.neem, book.ash] { sam.send(Server.recommendations.set_retired(id, true)) }
    tab = sam.open_tab("/results")
    expect tab.texts(css(".under")) == ["Armyworm (retired advice)", "Armyworm (retired advice)"]

    tab.visit("/cases/{case_id}")
    expect tab.is_visible("Out of advice")
    tab.click("See this problem in the advice book")
    expect tab.texts(css(".chapter h2")) == ["Maize: Armyworm"]
    tab.click("Restore Spray neem")
    tab.type("Search", "cassava")
    expect tab.is_visible("Nothing in the book matches that.")

    tab.visit("/cases/{case_id}")
    expect tab.is_visible("Needs advice") and tab.texts(css(".offer strong")) == ["Spray neem"]
  })
}
