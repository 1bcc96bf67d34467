// Whatever people type wraps, so that no screen has to be scrolled sideways.
import calls { Edit }
import test_tabs { BrowserTab, css }
import server/scenarios { TestClient, becomes_true, checkpoint, wait }
import ../share/barriers { Barrier }
import ./callbacks
import ./farmers { Details }
import ./main { play }
import ./model/advice_book { Guidance }
import ./model/casework { Closure }
import ./people
import ./problems { Topic }
import ./recommendations
import ./testing/accounts { accept, mailed_code, signed_in }
import ./testing/days { march }
import ./testing/office { Office }
import ./testing/season { Season }
import ./testing/steps { give, give_up, guidance_for, open_for, ring }

test "a title of 100 letters with no space fits a phone's screen" with scenarios, test_tabs {
  set_time_limit(2m)
  play(() => {
    Office { sam, ann, book, case_id, .. } = take Office()
    title = "W".repeat(100)
    _ = sam.send(Server.recommendations.add(book.worm, guidance_for(title, 7)))
    tab = ann.open_tab("/")
    tab.resize(390, 800)
    for address in ["/cases/{case_id}", "/advice", "/results"] {
      tab.visit(address)
      expect tab.has_text(css("main"), title)
      expect (address, tab.overflows_horizontally(css("html"))) == (address, false)
    }
  })
}

test "both forms for ringing another day can be filled in without scrolling sideways"
    with scenarios, test_tabs {
  set_time_limit(5m)
  play(() => {
    Office { ann, book, case_id, .. } = take Office()
    tab = ann.open_tab("/cases/{case_id}")
    var too_wide = List<Text>()
    for has_advice in [false, true] {
      if has_advice { give(ann, case_id, book.neem) }
      for width in [390, 820, 1280] {
        ann.send(Server.callbacks.pick_up(case_id))
        tab.resize(width, 800)
        tab.reload()
        tab.click("Ring another day")
        tab.type("The day they asked for", "2027-03-12")
        tab.type("Note", "W".repeat(200))
        too_wide += too_wide_in(tab, "the form at {width}")
        tab.click("Record the call")
        expect tab.is_visible("Nobody holds this callback")
        too_wide += too_wide_in(tab, "the history at {width}")
      }
    }

    expect tab.count(css(".history strong", text: "Asked to be rung on Mar 12")) == 6
    expect too_wide == []
  })
}

// A count that has been parted from its word is in a box that's two lines high.
fn parted_counts_in(tab: BrowserTab, screen: Str) -> List<Text> {
  (texts, boxes) = (tab.texts(css(".counted")), tab.bounding_boxes(css(".counted")))
  var parted = List<Text>()
  for i, box in boxes {
    if box.height > 24.0 { parted.push("{screen}: {texts[i]}") }
  }

  parted
}

test "a reason's count stays on one line with its last word" with scenarios, test_tabs {
  set_time_limit(5m)
  play(() => {
    Season { ann, book, .. } = take Season()
    tab = ann.open_tab("/")
    var parted = List<Text>()
    for (address, endings) in [
      ("/results", "Cost × 1, nearby × 1, reached × 1"),
      ("/results/{book.neem}", "nearby × 1, reached × 1"),
    ] {
      tab.visit(address)
      for width in [390, 820, 1280] {
        tab.resize(width, 800)
        expect tab.texts(css(".counted")).join(", ") == endings
        parted += parted_counts_in(tab, "{address} at {width}")
      }
    }

    expect parted == []
  })
}

// ## Every field, on every screen

fn word(size: Int, last: Str = "W") -> Text { "W".repeat(size - 1) + last }

// A senior whose name, and everything that they've typed, is one word of the greatest length.
// They hold the case `choosing`, in which advice has failed. Their hold on `following` has lapsed.
data WordyOffice {
  senior: TestClient,
  farmer_id: Text,
  advice_id: Text,
  choosing: Text,
  following: Text,
  solved: Text,
}

fn WordyOffice.new() -> WordyOffice {
  (login, since) = ("w".repeat(60), checkpoint())
  signed_in("admin").send(Server.people.invite(word(100), "{login}@example.com", :senior))
  expect accept(mailed_code(login, since))
  senior = signed_in(login)

  problem_id = senior.send(Server.problems.add(Topic { crop: word(40), name: word(80) }))
  [advice_id, _] = ["A", "B"].map(last => {
    guidance = Guidance { title: word(100, last), instructions: word(2_000), wait_days: 1 }
    senior.send(Server.recommendations.add(problem_id, guidance))
  }) else panic("there are two")

  [(farmer_id, choosing), (_, following), (_, solved)] = ["A", "B", "C"].map(last => {
    was = Details { name: word(100), village: word(100), phone: "+254.712.345.678" }
    now = Details { name: word(100, last), village: word(100, last), phone: "0-".repeat(15) }
    id = senior.send(Server.farmers.add(was))
    _ = senior.send(Server.farmers.correct(id, Edit.of(was, now)))
    case_id = senior.send(Server.callbacks.open(id, problem_id, word(2_000)))
    give(senior, case_id, advice_id)
    (id, case_id)
  }) else panic("there are three")

  senior.send(Server.callbacks.pick_up(following))
  wait(24h)
  ring(senior, choosing, :ended(:failed(march(1))), word(2_000))
  ring(senior, solved, :ended(:helped(march(1))), word(2_000))
  WordyOffice { senior, farmer_id, advice_id, choosing, following, solved }
}

// Text that's cut off, or that has to be scrolled to inside a table, hasn't wrapped either.
const parts: [Str] = [
  "html", "main", "div:has(> table)", "h1", "h2", "p", "li", "td", "label", "button", "dialog",
  "dl", ".me > a", "[role=listbox]", "[role=option]", "[role=menu]", "[role=alert]",
]

fn too_wide_in(tab: BrowserTab, screen: Str) -> List<Text> {
  shown = parts.filter(part => tab.is_visible(css(part)))
  shown.filter(part => tab.overflows_horizontally(css(part))).map(part => "{screen}: {part}")
}

test "the longest word that each field takes fits on every screen" with scenarios, test_tabs {
  set_time_limit(5m)
  play(() => {
    WordyOffice { senior, farmer_id, advice_id, choosing, following, solved } = take WordyOffice()
    width = each(390, 1280)
    addresses: List<Text> = [
      "/", "/farmers", "/farmers/{farmer_id}", "/cases", "/cases/{choosing}", "/cases/{following}",
      "/cases/{solved}", "/advice", "/results", "/results/{advice_id}", "/people", "/account",
      "/farmers?search={word(101)}", "/cases?search={word(101)}",
    ]

    var too_wide = List<Text>()
    tab = senior.open_tab("/")
    tab.resize(width, 800)
    for address in addresses {
      tab.visit(address)
      too_wide += too_wide_in(tab, address)
    }

    tab.visit("/advice")
    tab.click("Add advice for {word(40)}: {word(80)}")
    too_wide += too_wide_in(tab, "new advice")
    tab.visit("/farmers/{farmer_id}")
    tab.click("Problem")
    expect tab.is_visible(css("[role=option]"))
    too_wide += too_wide_in(tab, "the list of problems")
    tab.visit("/results")
    tab.type(css("[name=crop]"), word(40))
    tab.click("Village")
    too_wide += too_wide_in(tab, "the list of villages")
    tab.click(css("[role=option]", text: word(100, "A")))
    tab.click("Show")
    expect tab.address() == "/results?crop={word(40)}&village={word(100, "A")}"
    too_wide += too_wide_in(tab, "a chosen crop and village")
    tab.close()

    // Someone else reads the holder's name.
    other = signed_in("admin").open_tab("/")
    other.resize(width, 800)
    expect other.is_visible("With {word(100)}")
    too_wide += too_wide_in(other, "a held callback")
    other.click("Coming up (1)")
    expect other.is_visible("Take over from {word(100)}")
    too_wide += too_wide_in(other, "a lapsed hold")
    other.set_network(:late_request(2s))
    other.click("Take over from {word(100)}")
    senior.send(Server.callbacks.pick_up(following))
    expect becomes_true(10s, () => other.is_visible("{word(100)} is holding this callback."))
    too_wide += too_wide_in(other, "a refusal")
    other.set_network(:ok)
    other.visit("/cases/{choosing}")
    too_wide += too_wide_in(other, "another's case")
    expect too_wide == []
  })
}

// At 1,100 pixels the tables are about as narrow as they get before their rows become cards.
test "every figure fits on both of Results' pages, with every reason and the longest names"
    with scenarios, test_tabs {
  set_time_limit(5m)
  play(() => {
    WordyOffice { senior, advice_id, .. } = take WordyOffice()
    problem_id = senior.send(Server.problems.list())[0].id
    case_id = open_for(senior, problem_id, "Rose", word(100))
    for barrier in Barrier.all {
      give(senior, case_id, advice_id)
      ring(senior, case_id, :ended(:not_tried(barrier)))
    }

    for closure in [Closure.unreachable, :referred, :no_longer_needed] {
      lost_id = open_for(senior, problem_id, closure.name, word(100))
      give(senior, lost_id, advice_id)
      give_up(senior, lost_id, closure)
    }

    var too_wide = List<Text>()
    tab = senior.open_tab("/")
    for width in [390, 820, 1100, 1280] {
      tab.resize(width, 800)
      for address in [
        "/results",
        "/results/{advice_id}",
        "/results/{advice_id}?village={word(100)}",
      ] {
        tab.visit(address)
        expect tab.count(css("tbody .badge")) == 10
        too_wide += too_wide_in(tab, "{address} at {width}")
        expect parted_counts_in(tab, "{address} at {width}") == []
      }

      tab.visit("/cases/{case_id}")
      expect tab.count(css(".local .badge")) == 7
      too_wide += too_wide_in(tab, "a village's line at {width}")
      expect parted_counts_in(tab, "the suggestions at {width}") == []
    }

    expect too_wide == []
  })
}
