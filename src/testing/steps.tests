// What an adviser does in a scene, by calling the server as the page would.
import calls { Edit, Seen }
import csv
import server/scenarios { TestClient }
import ../../share/calendar { days_after }
import ../callbacks
import ../cases { CaseFile }
import ../farmers { Details }
import ../model/advice_book { Guidance }
import ../model/casework { Closure, Note, Report }
import ../recommendations { Listing }

// ## The advice book

pub fn guidance_for(title: Str, wait_days: Int) -> Guidance {
  Guidance { title, instructions: "", wait_days }
}

pub fn listing(adviser: TestClient, id: Str) -> Listing {
  listings = adviser.send(Server.recommendations.book()).flat_map(chapter => chapter.listings)
  listings.first_where(it => it.id == id) else panic("it isn't listed")
}

// ## Farmers

pub fn add_farmer(adviser: TestClient, name: Str, phone: Str = "0712 345 678") -> Text {
  adviser.send(Server.farmers.add(Details { name, village: "Kitale", phone }))
}

pub fn move_farmer(senior: TestClient, case_id: Str, village: Str) {
  id = file_for(senior, case_id).farmer_id
  profile = senior.send(Server.farmers.profile(id))
  was = Details { name: profile.name, village: profile.village, phone: "0712 345 678" }
  _ = senior.send(Server.farmers.correct(id, Edit.of(was, Details { ..was, village })))
}

// ## Cases

// Adds a farmer, and returns their new case.
pub fn open_for(adviser: TestClient, problem_id: Str, name: Str, village: Str) -> Text {
  farmer_id = adviser.send(Server.farmers.add(Details { name, village, phone: "0712 345 678" }))
  adviser.send(Server.callbacks.open(farmer_id, problem_id, ""))
}

pub fn file_for(adviser: TestClient, id: Str) -> CaseFile { adviser.send(Server.cases.file(id)) }

// Takes the callback and gives some advice, with a callback in three days.
pub fn give(adviser: TestClient, id: Str, recommendation_id: Str) {
  adviser.send(Server.callbacks.pick_up(id))
  call_on = days_after(file_for(adviser, id).today, 3)
  adviser.send(Server.callbacks.advise(id, Seen.of(listing(adviser, recommendation_id)), call_on))
}

// Takes the callback and records what the farmer said.
pub fn ring(adviser: TestClient, id: Str, report: Report, note: Note = "") {
  adviser.send(Server.callbacks.pick_up(id))
  adviser.send(Server.callbacks.record(Seen.of(file_for(adviser, id).revision), report, note))
}

pub fn give_up(adviser: TestClient, id: Str, closure: Closure) {
  adviser.send(Server.callbacks.pick_up(id))
  adviser.send(Server.callbacks.close(Seen.of(file_for(adviser, id).revision), closure, ""))
}

// ## Results

pub const download_header =
  "Crop,Problem,Recommendation,Village,Given,Helped,Didn't help,Couldn't try,"
    + "Cost,Not sold nearby,No time or labor,Weather,Unsure how,Not convinced,Another reason,"
    + "Following,Lost"

// Gives the rows that follow the header.
pub fn downloaded(adviser: TestClient, query: Str) -> List<List<Text>> {
  rows = csv.rows(adviser.get("/results.csv?{query}").body, ',') catch _ { panic("it's CSV") }
  expect rows[0].join(",") == download_header
  rows[1..].map(row => copy row)
}
