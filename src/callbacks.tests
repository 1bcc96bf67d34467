// These scenes call the server directly, as anyone who is signed in could.
import calls { Edit }
import tasks
import server/scenarios { anonymous, kill, start, wait }
import ./cases
import ./line
import ./main { play }
import ./problems { Topic }
import ./testing/accounts { invited, signed_in }
import ./testing/days { march }
import ./testing/office { Office }
import ./testing/steps { file_for, give, give_up, guidance_for, listing, ring }

test "four advisers race for a callback, and exactly one gets it" with scenarios {
  play(() => {
    Office { sam, ann, bo, case_id, .. } = take Office()
    ann.send(Server.callbacks.put_back(case_id))
    advisers = [sam, ann, bo, invited("cy").0]
    simulate(only: [], () => {
      replies = tasks.map_index(4, i => advisers[i].post_call(Server.callbacks.pick_up(case_id)))
      expect replies.count(reply => reply.status() == 200) == 1
      for i, adviser in advisers {
        expect (file_for(adviser, case_id).summary.holding is :mine) == (replies[i].status() == 200)
      }
    })
  })
}

test "a hold outlasts a restart, and can be taken over only after an hour" with scenarios {
  play(() => {
    Office { ann, bo, case_id, .. } = take Office()
    kill()
    start([])
    wait(59m)
    expect bo.send(Server.callbacks.pick_up(case_id)) fails e
      and e.message == "ann is holding this callback."
    expect bo.send(Server.callbacks.put_back(case_id)) fails e and e.kind is :forbidden
    wait(1m)
    bo.send(Server.callbacks.pick_up(case_id))
    expect ann.send(Server.callbacks.put_back(case_id)) fails e
      and e.message == "bo is holding this callback."
  })
}

test "only a senior frees a callback, and only from the holder that they saw" with scenarios {
  play(() => {
    Office { sam, ann_id, bo, case_id, .. } = take Office()
    freeing = Server.callbacks.free(case_id, ann_id)
    expect bo.send(freeing) fails e and e.kind is :forbidden
    sam.send(freeing)
    bo.send(Server.callbacks.pick_up(case_id))
    expect sam.send(freeing) fails e and e.message == "They no longer hold this callback."
  })
}

test "a farmer's number comes and goes with the callback" with scenarios {
  play(() => {
    Office { ann, bo, case_id, .. } = take Office()
    expect file_for(ann, case_id).phone == "0712 345 678" and file_for(bo, case_id).phone is none
    ann.send(Server.callbacks.put_back(case_id))
    expect file_for(ann, case_id).phone is none
    expect file_for(anonymous(), case_id) fails e and e.kind is :signed_out
  })
}

test "a farmer has one open case for a problem" with scenarios {
  play(() => {
    Office { bo, book, grace, .. } = take Office()
    expect bo.send(Server.callbacks.open(grace, book.worm, "")) fails e
      and e.message.contains("already has an open case")
    expect bo.send(Server.callbacks.open(grace, "unlisted", "")) fails e and e.kind is :not_found
    expect bo.send(Server.cases.of_farmer(grace)).size == 1
  })
}

test "advisers race to open and reopen a farmer's case, and one ends up open" with scenarios {
  play(() => {
    Office { sam, ann, bo, book, grace, case_id, .. } = take Office()
    give_up(ann, case_id, :unreachable)
    simulate(only: [], () => {
      statuses = tasks.map_index(3, i => match i {
        0 => sam.post_call(Server.callbacks.reopen(case_id)).status()
        1 => ann.post_call(Server.callbacks.open(grace, book.worm, "")).status()
        else => bo.post_call(Server.callbacks.open(grace, book.worm, "")).status()
      })

      expect statuses.sorted() == [200, 400, 400]
      expect bo.send(Server.cases.of_farmer(grace)).count(row => row.due_on is not none) == 1
    })
  })
}

test "nobody but its holder records anything in a case, not even a senior" with scenarios {
  play(() => {
    Office { sam, ann, book, case_id, .. } = take Office()
    seen = Seen.of(file_for(sam, case_id).revision)
    attempts = [
      Server.callbacks.advise(case_id, Seen.of(listing(sam, book.neem)), march(4)),
      Server.callbacks.record(seen, :no_answer, ""),
      Server.callbacks.withdraw(seen),
      Server.callbacks.close(seen, :mistake, ""),
    ]

    for call in attempts {
      expect sam.send(call) fails e and e.message == "ann is holding this callback."
    }

    ann.send(Server.callbacks.put_back(case_id))
    for call in attempts {
      expect sam.send(call) fails e and e.message == "Take this callback first."
    }
  })
}

test "the waiting days end at the line's midnight, whatever the book says by then" with scenarios {
  play(() => {
    Office { sam, ann, book, case_id, .. } = take Office()
    _ = signed_in("admin").send(Server.line.set_time_zone(Edit.of("UTC", "Africa/Nairobi")))
    give(ann, case_id, book.neem)
    shorter = Edit.of(guidance_for("Spray neem", 7), guidance_for("Spray neem", 1))
    _ = sam.send(Server.recommendations.reword(book.neem, shorter))

    // It was noon on the 1st in Nairobi, so this is a minute before the 10th.
    wait(24h * 8 + 11h + 59m)
    expect ring(ann, case_id, :ended(:helped(march(3)))) fails e
      and e.message == "It's too early for a result. The waiting days end on March 10."
    wait(1m)
    ring(ann, case_id, :ended(:helped(march(3))))
    expect file_for(ann, case_id).summary.status is :solved
    expect ann.send(Server.callbacks.pick_up(case_id)) fails e
      and e.message == "This case has been closed."
    expect ann.send(Server.callbacks.reopen(case_id)) fails e and e.message.contains("was solved")
  })
}

test "failed advice stays barred after it's reworded, and its case closed and reopened"
    with scenarios {
  play(() => {
    Office { sam, ann, bo, book, case_id, .. } = take Office()
    give(ann, case_id, book.neem)
    wait(24h * 7)
    ring(ann, case_id, :ended(:failed(march(1))))
    expect give_up(ann, case_id, :solved) fails e
      and e.message.contains("record that its advice helped")
    give_up(ann, case_id, :unreachable)
    bo.send(Server.callbacks.reopen(case_id))
    renaming = Edit.of(guidance_for("Spray neem", 7), guidance_for("Use neem oil", 7))
    _ = sam.send(Server.recommendations.reword(book.neem, renaming))
    expect give(bo, case_id, book.neem) fails e and e.message.contains("already failed")
    give(bo, case_id, book.ash)
  })
}

test "a case isn't reopened beside a newer one" with scenarios {
  play(() => {
    Office { ann, book, grace, case_id, .. } = take Office()
    give_up(ann, case_id, :unreachable)
    _ = ann.send(Server.callbacks.open(grace, book.worm, ""))
    expect ann.send(Server.callbacks.reopen(case_id)) fails e
      and e.message.contains("already has an open case")
  })
}

test "advice is refused if it has changed, been retired, or is for another problem" with scenarios {
  play(() => {
    Office { sam, ann, book, case_id, .. } = take Office()
    as_read_out = Server.callbacks.advise(case_id, Seen.of(listing(ann, book.neem)), march(4))
    longer = Edit.of(guidance_for("Spray neem", 7), guidance_for("Spray neem", 9))
    _ = sam.send(Server.recommendations.reword(book.neem, longer))
    expect ann.send(as_read_out) fails e and e.code == "changed_elsewhere"

    sam.send(Server.recommendations.set_retired(book.ash, true))
    expect give(ann, case_id, book.ash) fails e and e.message.contains("retired")

    rust = sam.send(Server.problems.add(Topic { crop: "Beans", name: "Rust" }))
    copper = sam.send(Server.recommendations.add(rust, guidance_for("Spray copper", 5)))
    expect give(ann, case_id, copper) fails e and e.message.contains("another problem")
  })
}

test "an answer from an old screen isn't pinned on newer advice" with scenarios {
  play(() => {
    Office { ann, book, case_id, .. } = take Office()
    give(ann, case_id, book.neem)
    about_neem = Seen.of(file_for(ann, case_id).revision)
    ring(ann, case_id, :ended(:not_tried(:cost)))
    give(ann, case_id, book.ash)
    ann.send(Server.callbacks.pick_up(case_id))
    expect ann.send(Server.callbacks.record(about_neem, :ended(:not_tried(:cost)), "")) fails e
      and e.code == "changed_elsewhere"
  })
}

test "a call is recorded once, even if the server crashes or its disk fails" with scenarios {
  play(() => {
    Office { ann, case_id, .. } = take Office()
    recording = Server.callbacks.record(Seen.of(file_for(ann, case_id).revision), :no_answer, "")
    same_call = ann.with_header("idempotency-key", "first-call")
    _ = simulate(() => same_call.post_call(recording))
    same_call.send(recording)
    file = file_for(ann, case_id)
    expect file.summary.missed_calls == 1 and file.history.size == 2
  })
}
