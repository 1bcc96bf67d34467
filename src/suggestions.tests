import server/scenarios { TestClient, wait }
import ./callbacks { Office, give, give_up, ring }
import ./farmers { add_farmer }
import ./main { play }
import ./model/casework { march }

fn offers(adviser: TestClient, id: Str) -> List<(Text, Caution?)> {
  adviser.send(Server.suggestions.for_case(id)).offered.map(it => (it.listing.id, it.caution))
}

test "untried advice is offered again with a caution, and retired advice isn't offered"
    with scenarios {
  play(() => {
    Office { sam, ann, book, case_id, .. } = take Office()
    expect offers(ann, case_id) == [(book.neem, none), (book.ash, none)]
    give(ann, case_id, book.neem)
    ring(ann, case_id, :ended(:not_tried(:cost)))
    expect offers(ann, case_id) == [(book.ash, none), (book.neem, :could_not_try(:cost))]

    // It hasn't slipped down the list for anyone else.
    other_id = ann.send(Server.callbacks.open(add_farmer(ann, "Juma"), book.worm, ""))
    expect offers(ann, other_id) == [(book.neem, none), (book.ash, none)]
    sam.send(Server.recommendations.set_retired(book.neem, true))
    expect offers(ann, other_id) == [(book.ash, none)]
  })
}

test "failed advice is ruled out in its case, and ranks lower in others" with scenarios {
  play(() => {
    Office { ann, book, grace, case_id, .. } = take Office()
    give(ann, case_id, book.neem)
    wait(24h * 7)
    ring(ann, case_id, :ended(:failed(march(1))))
    expect offers(ann, case_id) == [(book.ash, none)]

    other_id = ann.send(Server.callbacks.open(add_farmer(ann, "Juma"), book.worm, ""))
    expect offers(ann, other_id) == [(book.ash, none), (book.neem, none)]

    give_up(ann, case_id, :no_longer_needed)
    later_id = ann.send(Server.callbacks.open(grace, book.worm, ""))
    expect offers(ann, later_id) == [(book.ash, none), (book.neem, :failed_in_another_case)]
  })
}

expect Tally { helped: 9, failed: 1 }.promise() > Tally { helped: 1 }.promise()
