// One March at the line, for the tests of Results, the download and the villages' lines.
// Figures are written as given = helped + didn't help + couldn't try + following + lost.
import calls { Edit, Seen }
import test_tabs { BrowserTab, css }
import time
import server/scenarios { TestClient, wait }
import ./callbacks { file_for, give, give_up, ring }
import ./choices { Choice }
import ./farmers { Details }
import ./main { play }
import ./model/casework { march }
import ./problems { Topic }
import ./recommendations { SampleBook, guidance_for, write_sample_book }
import ./results
import ./testing/accounts { invited, signed_in }

// Sam is a senior. Each farmer's name has the id of their armyworm case.
pub data Season {
  sam: TestClient,
  ann: TestClient,
  book: SampleBook,
  grace: Text,
  rose: Text,
  omar: Text,
  tess: Text,
  juma: Text,
}

// Plays March 1 to 23.
pub fn Season.new() -> Season {
  ((sam, _), (ann, _)) = (invited("sam", :senior), invited("ann"))
  book = write_sample_book(sam)
  aphids = sam.send(Server.problems.add(Topic { crop: "Beans", name: "Aphids" }))
  soap = sam.send(Server.recommendations.add(aphids, guidance_for("Spray soapy water", 2)))
  [grace, rose, omar, tess] = [
    ("Grace", "Kitale"), ("Rose", "Saboti"), ("Omar", "Saboti"), ("Tess", ""),
  ].map(((name, village)) => open_for(ann, book.worm, name, village)) else panic("there are four")

  for id in [grace, rose, omar] { give(ann, id, book.neem) }
  give(ann, tess, book.ash)
  ring(ann, grace, :acted(march(1)))
  wait_until(2)
  ring(ann, omar, :acted(march(2)))
  ann.send(Server.callbacks.pick_up(tess))
  ann.send(Server.callbacks.withdraw(Seen.of(file_for(ann, tess).revision)))
  give(ann, tess, book.neem)
  wait_until(4)
  ring(ann, rose, :ended(:not_tried(:not_available)), "The shop has none")
  give(ann, rose, book.ash)
  wait_until(7)
  ring(ann, rose, :ended(:failed(march(4))))
  wait_until(8)
  ring(ann, grace, :ended(:helped(march(1))))
  wait_until(12)
  give_up(ann, omar, :unreachable)
  wait_until(15)
  juma = open_for(ann, book.worm, "Juma", "KITALE")
  give(ann, juma, book.neem)
  wait_until(16)
  ring(ann, juma, :acted(march(16)))
  give(ann, rose, book.neem)
  graces_aphids = ann.send(Server.callbacks.open(file_for(ann, grace).farmer_id, aphids, ""))
  give(ann, graces_aphids, soap)
  wait_until(19)
  ring(ann, graces_aphids, :ended(:not_tried(:cost)))
  wait_until(23)
  ring(ann, juma, :ended(:failed(march(16))))
  Season { sam: signed_in("sam"), ann, book, grace, rose, omar, tess, juma }
}

pub fn wait_until(day: Int) {
  wait(24h * time.days_between(time.date(Clock.now()), march(day)), jumps: 1)
}

// Adds a farmer, and returns their new case.
pub fn open_for(adviser: TestClient, problem_id: Str, name: Str, village: Str) -> Text {
  farmer_id = adviser.send(Server.farmers.add(Details { name, village, phone: "0712 345 678" }))
  adviser.send(Server.callbacks.open(farmer_id, problem_id, ""))
}

pub fn move_farmer(senior: TestClient, case_id: Str, village: Str) {
  id = file_for(senior, case_id).farmer_id
  profile = senior.send(Server.farmers.profile(id))
  was = Details { name: profile.name, village: profile.village, phone: "0712 345 678" }
  _ = senior.send(Server.farmers.correct(id, Edit.of(was, Details { ..was, village })))
}

// ## Reading a screen

// The figures in the cards at the top.
pub fn totals_in(tab: BrowserTab) -> Text {
  [given, lost, helped, failed, _, untried] =
    tab.texts(css(".figures dd")) else panic("the cards have six figures")
  following = tab.texts(css(".score p"))[0].words().list()[2]
  "{given} = {helped} + {failed} + {untried} + {following} + {lost}"
}

// Each row of the table, as its name and its figures.
pub fn rows_in(tab: BrowserTab) -> List<Text> {
  names = tab.texts(css("tbody .row-link, tbody .village"))
  cells = tab.texts(css("tbody td:nth-last-child(-n + 6)")).map(first_number)
  List.filled_by(names.size, row => {
    "{names[row]} {cells[row * 6]} = {cells[row * 6 + 1..row * 6 + 6].join(" + ")}"
  })
}

// A cell may go on with its reasons, and says "None" or "No results yet" for 0.
fn first_number(cell: Str) -> Text {
  if cell.starts_with("No") { "0" } else { cell[..cell.bytes.skip(0, digits)] }
}

const digits = ascii_set("0123456789")

// ## Given and lost

test "all the advice that was given is accounted for, with the lost by their reasons"
    with scenarios, test_tabs {
  play(() => {
    tab = Season().ann.open_tab("/results")
    expect rows_in(tab) == [
      "Spray soapy water 1 = 0 + 0 + 1 + 0 + 0",
      "Spray neem 6 = 1 + 1 + 1 + 2 + 1",
      "Put ash in the whorl 1 = 0 + 1 + 0 + 0 + 0",
    ]
    expect totals_in(tab) == "8 = 1 + 2 + 2 + 2 + 1" and tab.is_visible("33%")
    expect tab.texts(css(".losses > *")) == ["The farmer can't be reached", "1"]
  })
}

test "lost advice is followed again when its case is reopened, and a mistake counts nowhere"
    with scenarios, test_tabs {
  play(() => {
    Season { ann, book, omar, juma, .. } = take Season()
    tab = ann.open_tab("/results/{book.neem}")
    ann.send(Server.callbacks.reopen(omar))
    tab.reload()
    expect totals_in(tab) == "6 = 1 + 1 + 1 + 3 + 0" and tab.count(css(".losses > *")) == 0

    give_up(ann, omar, :mistake)
    tab.reload()
    expect totals_in(tab) == "5 = 1 + 1 + 1 + 2 + 0"

    ann.send(Server.callbacks.reopen(omar))
    give_up(ann, omar, :referred)
    tab.reload()
    expect totals_in(tab) == "6 = 1 + 1 + 1 + 2 + 1"
    expect tab.texts(css(".losses > *")) == ["Passed to a field officer", "1"]

    before = ann.send(Server.results.overview(Choice {}))
    give_up(ann, juma, :mistake)
    expect ann.send(Server.results.overview(Choice {})) == before
  })
}

// ## By village

test "a recommendation's page has its figures for each village where it was given"
    with scenarios, test_tabs {
  play(() => {
    Season { ann, book, .. } = take Season()
    tab = ann.open_tab("/results/{book.neem}")
    expect rows_in(tab) == [
      "Kitale 2 = 1 + 1 + 0 + 0 + 0",
      "Saboti 3 = 0 + 0 + 1 + 1 + 1",
      "No village 1 = 0 + 0 + 0 + 1 + 0",
    ]
    expect tab.texts(css("tbody .badge"))
      == ["Not sold nearby × 1", "The farmer can't be reached × 1"]

    // Only Juma had it then, but the village is still spelled as Grace has it.
    tab.visit("/results/{book.neem}?first=2027-03-03&last=2027-03-15")
    expect rows_in(tab) == ["Kitale 1 = 0 + 1 + 0 + 0 + 0"]
    tab.visit("/results/{book.ash}?no_village=true")
    expect tab.is_visible("It wasn't given in any village.")
  })
}

test "correcting a farmer's village moves their figures" with scenarios, test_tabs {
  play(() => {
    Season { sam, ann, book, rose, .. } = take Season()
    move_farmer(sam, rose, "kitale")
    tab = ann.open_tab("/results/{book.neem}")
    expect rows_in(tab) == [
      "Kitale 4 = 1 + 1 + 1 + 1 + 0",
      "Saboti 1 = 0 + 0 + 0 + 0 + 1",
      "No village 1 = 0 + 0 + 0 + 1 + 0",
    ]

    tab.visit("/results")
    expect totals_in(tab) == "8 = 1 + 2 + 2 + 2 + 1"
  })
}

// ## On a call

test "each suggestion says how it has done in the farmer's village, if it has an outcome there"
    with scenarios, test_tabs {
  play(() => {
    Season { ann, book, .. } = take Season()
    tab = ann.open_tab("/")
    [in_saboti, in_kitale, in_none, in_another] = ["Saboti", "kitale", " ", "Mwea"].map(village => {
      tab.visit("/cases/{open_for(ann, book.worm, "Zuri {village}", village)}")
      expect tab.texts(css(".offer .facts span:first-child"))
        == ["Helped 1 of 2 who tried it", "Helped 0 of 1 who tried it"]
      tab.texts(css(".offer strong, .local > span:first-child, .local .badge"))
    }) else panic("there are four")

    expect in_saboti == [
      "Spray neem", "In Saboti: No results yet.", "Not sold nearby × 1",
      "Put ash in the whorl", "In Saboti: Helped 0 of 1 who tried it.",
    ]
    expect in_kitale
      == ["Spray neem", "In Kitale: Helped 1 of 2 who tried it.", "Put ash in the whorl"]
    expect in_none == ["Spray neem", "Put ash in the whorl"] and in_another == in_none
  })
}
