import server/scenarios
import ./callbacks { Office }
import ./farmers { add_farmer }
import ./main { play }
import ./problems { Topic }
import ./recommendations { guidance_for }

test "a second space doesn't make new advice, a new problem or a new farmer" with scenarios {
  play(() => {
    Office { sam, ann, book, .. } = take Office()
    expect sam.send(Server.recommendations.add(book.worm, guidance_for("Spray  neem", 7))) fails e
      and e.message == "That advice is already listed for this problem."

    _ = ann.send(Server.problems.add(Topic { crop: "Beans", name: "Leaf rust" }))
    expect ann.send(Server.problems.add(Topic { crop: "Beans", name: "Leaf  rust" })) fails e
      and e.message == "That problem is already listed."

    _ = add_farmer(ann, "Rose Auma")
    expect add_farmer(ann, "Rose  Auma") fails e and e.message.contains("already in the book")
  })
}
