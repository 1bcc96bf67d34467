import server/scenarios
import ./main { play }
import ./testing/accounts { invited }

test "problems are listed by crop, and none is listed twice" with scenarios {
  play(() => {
    ann = invited("ann").0
    _ = ann.send(Server.problems.add(Topic { crop: "Tomato", name: "Blight" }))
    _ = ann.send(Server.problems.add(Topic { crop: "maize", name: "Striga" }))
    expect ann.send(Server.problems.add(Topic { crop: "tomato ", name: "BLIGHT" })) fails e
      and e.message == "That problem is already listed."
    expect ann.send(Server.problems.list()).map(it => Text(it.topic.name)) == ["Striga", "Blight"]
  })
}
