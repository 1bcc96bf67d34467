// A small line with one problem in its book, from which most scenes start.
import server/scenarios { TestClient, wait }
import ../callbacks
import ../problems { Topic }
import ../recommendations
import ./accounts { invited }
import ./days { march }
import ./steps { add_farmer, give, give_up, guidance_for, ring }

// The ids of a problem, and of two recommendations for it.
pub data SampleBook { worm: Text, neem: Text, ash: Text }

// Neem needs 7 days, and ash needs 3.
pub fn write_sample_book(senior: TestClient) -> SampleBook {
  worm = senior.send(Server.problems.add(Topic { crop: "Maize", name: "Armyworm" }))
  neem = senior.send(Server.recommendations.add(worm, guidance_for("Spray neem", 7)))
  ash = senior.send(Server.recommendations.add(worm, guidance_for("Put ash in the whorl", 3)))
  SampleBook { worm, neem, ash }
}

// Sam is a senior. Ann has just opened a case for Grace, so she holds its callback.
pub data Office {
  sam: TestClient,
  ann: TestClient,
  ann_id: Text,
  bo: TestClient,
  book: SampleBook,
  grace: Text,
  case_id: Text,
}

pub fn Office.new() -> Office {
  ((sam, _), (ann, ann_id)) = (invited("sam", :senior), invited("ann"))
  (book, grace) = (write_sample_book(sam), add_farmer(ann, "Grace"))
  case_id = ann.send(Server.callbacks.open(grace, book.worm, "Holes in the leaves"))
  Office { sam, ann, ann_id, bo: invited("bo").0, book, grace, case_id }
}

// Plays March 1 to 11, for the screens that list and count cases. Ann still holds Grace's callback.
pub fn busy_office() -> Office {
  office = Office()
  Office { ann, bo, book, .. } = office
  [juma, rose, omar, lila, paul, zuri, tess, noor] = [
    "Juma", "Rose", "Omar", "Lila", "Paul", "Zuri", "Tess", "Noor",
  ].map(name => {
    id = ann.send(Server.callbacks.open(add_farmer(ann, name), book.worm, ""))
    give(ann, id, book.neem)
    id
  }) else panic("there are eight")

  ring(bo, omar, :ended(:not_tried(:cost)), "It's 900 a bottle")
  ring(bo, lila, :ended(:not_tried(:cost)))
  ring(bo, tess, :ended(:not_tried(:weather)))
  for id in [omar, lila, tess] { give(bo, id, book.ash) }
  wait(24h * 7)
  ring(bo, juma, :ended(:helped(march(1))))
  ring(bo, rose, :ended(:failed(march(1))))
  give(bo, rose, book.ash)
  ring(bo, omar, :ended(:helped(march(2))))
  ring(bo, lila, :ended(:helped(march(2))))
  ring(bo, paul, :acted(march(5)))
  ring(bo, zuri, :acted(march(4)))
  ring(bo, tess, :no_answer)
  give_up(bo, noor, :unreachable)
  wait(24h * 3)
  ring(bo, rose, :ended(:failed(march(8))))
  bo.send(Server.callbacks.put_back(rose))
  office
}
