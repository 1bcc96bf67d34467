// Names that read the same are the same, however they were typed or pasted.
import calls { Edit }
import server/scenarios
import ./farmers { Details }
import ./main { play }
import ./problems { Topic }
import ./recommendations
import ./testing/office { Office }
import ./testing/spellings { Spelling, Word }
import ./testing/steps { add_farmer, guidance_for }

test "a second space doesn't make new advice, a new problem or a new farmer" with scenarios {
  play(() => {
    Office { sam, ann, book, .. } = take Office()
    expect sam.send(Server.recommendations.add(book.worm, guidance_for("Spray  neem", 7))) fails e
      and e.message == "That advice is already listed for this problem."

    _ = ann.send(Server.problems.add(Topic { crop: "Beans", name: "Leaf rust" }))
    expect ann.send(Server.problems.add(Topic { crop: "Beans", name: "Leaf  rust" })) fails e
      and e.message == "That problem is already listed."

    _ = add_farmer(ann, "Rose Auma")
    expect add_farmer(ann, "Rose  Auma") fails e and e.message.contains("already in the book")
  })
}

// ## Any two spellings

test "a name is refused just when one with the same words is listed" (
  word: Word,
  first: Spelling,
  second: Spelling,
) with scenarios {
  set_time_limit(2m)
  play(() => {
    Office { sam, book, grace, .. } = take Office()
    words = [Word.leaf, Word.rust, word]
    name = first.of(words)
    _ = sam.send(Server.recommendations.add(book.worm, guidance_for(name, 7)))
    _ = sam.send(Server.problems.add(Topic { crop: name, name }))
    _ = add_farmer(sam, name)

    ash = guidance_for("Put ash in the whorl", 3)
    worm = Topic { crop: "Maize", name: "Armyworm" }
    details = Details { name: "Grace", village: "Kitale", phone: "0712 345 678" }
    twin = second.of(words)
    renamed =
      (guidance_for(twin, 3), Topic { crop: twin, name: twin }, Details { ..details, name: twin })
    statuses = [
      sam.post_call(Server.recommendations.reword(book.ash, Edit.of(ash, renamed.0))).status(),
      sam.post_call(Server.problems.rename(book.worm, Edit.of(worm, renamed.1))).status(),
      sam.post_call(Server.farmers.correct(grace, Edit.of(details, renamed.2))).status(),
    ]
    expect statuses == [400, 400, 400]

    for tried in [words[..], words[..2], [Word.leafrust, word][..]] {
      other = second.of(tried)
      status = if tried == words { 400 } else { 200 }
      expect [
        sam.post_call(Server.recommendations.add(book.worm, guidance_for(other, 7))).status(),
        sam.post_call(Server.problems.add(Topic { crop: other, name: other })).status(),
        sam.post_call(Server.farmers.add(Details { ..details, name: other })).status(),
      ] == [status, status, status]
    }
  })
}
