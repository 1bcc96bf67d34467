// Rule 14. The menu is at the side of a wide screen, and at the bottom of a phone's.
import test_tabs { BrowserTab, css }
import server/scenarios
import ./main { play }
import ./testing/office { Office }

// The screen's address and heading, and the items that are marked as current.
fn place_of(tab: BrowserTab) -> (Text, List<Text>, List<Text>) {
  (tab.address(), tab.texts(css("h1")), tab.texts(css(".shell > header [aria-current=page]")))
}

fn click_item(tab: BrowserTab, item: Str) { tab.click(css(".shell > header nav a", text: item)) }

fn Office.addresses(self) -> List<Text> {
  [
    "/farmers", "/farmers/{@grace}", "/cases", "/cases/{@case_id}", "/advice", "/results",
    "/results/{@book.neem}", "/people", "/account",
  ]
}

test "Callbacks opens the queue from every screen, and is marked only there"
    with scenarios, test_tabs {
  set_time_limit(5m)
  play(() => {
    office = Office()
    tab = office.sam.open_tab("/")
    tab.resize(each(1280, 390), 800)
    for address in office.addresses() {
      tab.visit(address)
      expect not place_of(tab).2.has("Callbacks")
      click_item(tab, "Callbacks")
      expect place_of(tab) == ("/", ["Callbacks"], ["Callbacks"])
    }

    for (item, address, heading) in [
      ("Farmers", "/farmers", "Who's calling?"),
      ("Cases", "/cases", "Cases"),
      ("Advice", "/advice", "Advice book"),
      ("Results", "/results", "Did the advice work?"),
      ("People", "/people", "People"),
    ] {
      click_item(tab, item)
      expect place_of(tab) == (address, [heading], [item])
      click_item(tab, "Callbacks")
    }
  })
}

// This reads the links from the page, so it covers those that are added later.
test "every link has an address, and every item in the menu opens a screen of its own"
    with scenarios, test_tabs {
  set_time_limit(5m)
  play(() => {
    office = Office()
    tab = each(copy office.sam, copy office.ann).open_tab("/")
    for address in [Text("/")] + office.addresses() {
      tab.visit(address)
      expect (address, tab.texts(css("a:not([href])"))) == (address, [])
    }

    var headings = Set<List<Text>>()
    items = tab.texts(css(".shell > header nav a"))
    for item in items {
      click_item(tab, item)
      (_, heading, marked) = place_of(tab)
      expect marked == [item]
      headings.add(heading)
    }

    expect items.size >= 5 and headings.size == items.size
  })
}
