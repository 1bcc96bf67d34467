// These scenes call the server directly, as anyone who is signed in could.
import tasks
import server/scenarios { TestClient, anonymous, kill, start, wait }
import ./account { joined }
import ./cases { CaseFile }
import ./farmers { add_farmer }
import ./main { play }
import ./people { invited }
import ./recommendations { SampleBook, write_sample_book }

// Sam is a senior. Ann has just opened a case for Grace, so she holds its callback.
pub data Office {
  sam: TestClient,
  ann: TestClient,
  ann_id: Text,
  bo: TestClient,
  book: SampleBook,
  grace: Text,
  case_id: Text,
}

pub fn Office.new() -> Office {
  ((sam, _), (ann, ann_id)) = (invited("sam", :senior), invited("ann"))
  (book, grace) = (write_sample_book(sam), add_farmer(ann, "Grace"))
  case_id = ann.send(Server.callbacks.open(grace, book.worm, "Holes in the leaves"))
  Office { sam, ann, ann_id, bo: joined("bo"), book, grace, case_id }
}

pub fn file_for(adviser: TestClient, id: Str) -> CaseFile { adviser.send(Server.cases.file(id)) }

test "four advisers race for a callback, and exactly one gets it" with scenarios {
  play(() => {
    Office { sam, ann, bo, case_id, .. } = take Office()
    ann.send(Server.callbacks.put_back(case_id))
    advisers = [sam, ann, bo, joined("cy")]
    simulate(only: [], () => {
      replies = tasks.map_index(4, i => advisers[i].post_call(Server.callbacks.pick_up(case_id)))
      expect replies.count(reply => reply.status() == 200) == 1
      for i, adviser in advisers {
        expect (file_for(adviser, case_id).summary.holding is :mine) == (replies[i].status() == 200)
      }
    })
  })
}

test "a hold outlasts a restart, and can be taken over only after an hour" with scenarios {
  play(() => {
    Office { ann, bo, case_id, .. } = take Office()
    kill()
    start([])
    wait(59m)
    expect bo.send(Server.callbacks.pick_up(case_id)) fails e
      and e.message == "ann is holding this callback."
    expect bo.send(Server.callbacks.put_back(case_id)) fails e and e.kind is :forbidden
    wait(1m)
    bo.send(Server.callbacks.pick_up(case_id))
    expect ann.send(Server.callbacks.put_back(case_id)) fails e
      and e.message == "bo is holding this callback."
  })
}

test "only a senior frees a callback, and only from the holder that they saw" with scenarios {
  play(() => {
    Office { sam, ann_id, bo, case_id, .. } = take Office()
    freeing = Server.callbacks.free(case_id, ann_id)
    expect bo.send(freeing) fails e and e.kind is :forbidden
    sam.send(freeing)
    bo.send(Server.callbacks.pick_up(case_id))
    expect sam.send(freeing) fails e and e.message == "They no longer hold this callback."
  })
}

test "a farmer's number comes and goes with the callback" with scenarios {
  play(() => {
    Office { ann, bo, case_id, .. } = take Office()
    expect file_for(ann, case_id).phone == "0712 345 678" and file_for(bo, case_id).phone is none
    ann.send(Server.callbacks.put_back(case_id))
    expect file_for(ann, case_id).phone is none
    expect file_for(anonymous(), case_id) fails e and e.kind is :signed_out
  })
}

test "a farmer has one open case for a problem" with scenarios {
  play(() => {
    Office { bo, book, grace, .. } = take Office()
    expect bo.send(Server.callbacks.open(grace, book.worm, "")) fails e
      and e.message.contains("already has an open case")
    expect bo.send(Server.callbacks.open(grace, "unlisted", "")) fails e and e.kind is :not_found
    expect bo.send(Server.cases.of_farmer(grace)).size == 1
  })
}
