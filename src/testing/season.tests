// One March at the line, for the tests of Results, the download and the villages' lines.
import calls { Seen }
import server/scenarios { TestClient }
import ../callbacks
import ../problems { Topic }
import ../recommendations
import ./accounts { invited, signed_in }
import ./days { march, wait_until }
import ./office { SampleBook, write_sample_book }
import ./steps { file_for, give, give_up, guidance_for, open_for, ring }

// Sam is a senior. Each farmer's name has the id of their armyworm case.
pub data Season {
  sam: TestClient,
  ann: TestClient,
  book: SampleBook,
  grace: Text,
  rose: Text,
  omar: Text,
  tess: Text,
  juma: Text,
}

// Plays March 1 to 23.
pub fn Season.new() -> Season {
  ((sam, _), (ann, _)) = (invited("sam", :senior), invited("ann"))
  book = write_sample_book(sam)
  aphids = sam.send(Server.problems.add(Topic { crop: "Beans", name: "Aphids" }))
  soap = sam.send(Server.recommendations.add(aphids, guidance_for("Spray soapy water", 2)))
  [grace, rose, omar, tess] = [
    ("Grace", "Kitale"), ("Rose", "Saboti"), ("Omar", "Saboti"), ("Tess", ""),
  ].map(((name, village)) => open_for(ann, book.worm, name, village)) else panic("there are four")

  for id in [grace, rose, omar] { give(ann, id, book.neem) }
  give(ann, tess, book.ash)
  ring(ann, grace, :acted(march(1)))
  wait_until(2)
  ring(ann, omar, :acted(march(2)))
  ann.send(Server.callbacks.pick_up(tess))
  ann.send(Server.callbacks.withdraw(Seen.of(file_for(ann, tess).revision)))
  give(ann, tess, book.neem)
  wait_until(4)
  ring(ann, rose, :ended(:not_tried(:not_available)), "The shop has none")
  give(ann, rose, book.ash)
  wait_until(7)
  ring(ann, rose, :ended(:failed(march(4))))
  wait_until(8)
  ring(ann, grace, :ended(:helped(march(1))))
  wait_until(12)
  give_up(ann, omar, :unreachable)
  wait_until(15)
  juma = open_for(ann, book.worm, "Juma", "KITALE")
  give(ann, juma, book.neem)
  wait_until(16)
  ring(ann, juma, :acted(march(16)))
  give(ann, rose, book.neem)
  graces_aphids = ann.send(Server.callbacks.open(file_for(ann, grace).farmer_id, aphids, ""))
  give(ann, graces_aphids, soap)
  wait_until(19)
  ring(ann, graces_aphids, :ended(:not_tried(:cost)))
  wait_until(23)
  ring(ann, juma, :ended(:failed(march(16))))
  Season { sam: signed_in("sam"), ann, book, grace, rose, omar, tess, juma }
}
