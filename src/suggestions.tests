import calls { Edit }
import server/scenarios { TestClient, wait }
import ./callbacks
import ./choices { Choice }
import ./main { play }
import ./model/casework { Report }
import ./problems { Topic }
import ./results
import ./testing/days { march }
import ./testing/office { Office }
import ./testing/steps { add_farmer, give, give_up, guidance_for, ring }

fn offers(adviser: TestClient, id: Str) -> List<(Text, Caution?)> {
  adviser.send(Server.suggestions.for_case(id)).offered.map(it => (it.listing.id, it.caution))
}

test "untried advice is offered again with a caution, and retired advice isn't offered"
    with scenarios {
  play(() => {
    Office { sam, ann, book, case_id, .. } = take Office()
    expect offers(ann, case_id) == [(book.neem, none), (book.ash, none)]
    give(ann, case_id, book.neem)
    ring(ann, case_id, :ended(:not_tried(:cost)))
    expect offers(ann, case_id) == [(book.ash, none), (book.neem, :could_not_try(:cost))]

    // It hasn't slipped down the list for anyone else.
    other_id = ann.send(Server.callbacks.open(add_farmer(ann, "Juma"), book.worm, ""))
    expect offers(ann, other_id) == [(book.neem, none), (book.ash, none)]
    sam.send(Server.recommendations.set_retired(book.neem, true))
    expect offers(ann, other_id) == [(book.ash, none)]
  })
}

test "failed advice is ruled out in its case, and ranks lower in others" with scenarios {
  play(() => {
    Office { ann, book, grace, case_id, .. } = take Office()
    give(ann, case_id, book.neem)
    wait(24h * 7)
    ring(ann, case_id, :ended(:failed(march(1))))
    expect offers(ann, case_id) == [(book.ash, none)]

    other_id = ann.send(Server.callbacks.open(add_farmer(ann, "Juma"), book.worm, ""))
    expect offers(ann, other_id) == [(book.ash, none), (book.neem, none)]

    give_up(ann, case_id, :no_longer_needed)
    later_id = ann.send(Server.callbacks.open(grace, book.worm, ""))
    expect offers(ann, later_id) == [(book.ash, none), (book.neem, :failed_in_another_case)]
  })
}

test "failed advice doesn't come back under a new entry in the book" with scenarios {
  play(() => {
    Office { sam, ann, book, grace, case_id, .. } = take Office()
    give(ann, case_id, book.neem)
    wait(24h * 7)
    ring(ann, case_id, :ended(:failed(march(1))))
    retitling = Edit.of(guidance_for("Spray neem", 7), guidance_for("Spray neem (old)", 7))
    _ = sam.send(Server.recommendations.reword(book.neem, retitling))
    sam.send(Server.recommendations.set_retired(book.neem, true))
    new_neem = sam.send(Server.recommendations.add(book.worm, guidance_for("Spray Neem", 7)))
    expect offers(ann, case_id) == [(book.ash, none)]
    expect give(ann, case_id, new_neem) fails e and e.message.contains("already failed")

    give_up(ann, case_id, :no_longer_needed)
    later_id = ann.send(Server.callbacks.open(grace, book.worm, ""))
    expect offers(ann, later_id) == [(book.ash, none), (new_neem, :failed_in_another_case)]

    // The same title under another problem is other advice.
    aphids = sam.send(Server.problems.add(Topic { crop: "Beans", name: "Aphids" }))
    for_aphids = sam.send(Server.recommendations.add(aphids, guidance_for("Spray neem", 7)))
    expect offers(ann, ann.send(Server.callbacks.open(grace, aphids, ""))) == [(for_aphids, none)]
  })
}

expect Tally { helped: 9, failed: 1 }.promise() > Tally { helped: 1 }.promise()

// ## Any run of calls, against a plain model

type DayCount = Int where 0 <= it <= 8
type Said = helped | failed | could_not | nothing_yet

// Some advice is offered, some days pass, and the farmer says when they acted and how it went.
data Round { is_neem: Bool, days: DayCount, days_ago: DayCount, said: Said }

// What the model expects of one case. Days are those of March, and may run past its end.
data Expected {
  today: Int = 1,
  following: (Text, Int)? = none,  // the advice, and the day that it was given
  failed: List<Text> = [],
  untried: Size = 0,
  is_solved: Bool = false,
}

fn Expected.accepts_advice(edit self, id: Str) -> Bool {
  if @is_solved or @following is not none or @failed.has(id) { return false }
  @following = (id, @today)
  true
}

fn Expected.accepts_answer(edit self, round: Round, neem: Str) -> Bool {
  (id, given_on) = copy (@following else return false)
  if round.said is not :could_not and @today - round.days_ago < given_on { return false }
  if round.said is :helped | :failed and round.days_ago < (if id == neem { 7 } else { 3 }) {
    return false
  }

  match round.said {
    :nothing_yet => return true
    :could_not => @untried += 1
    :failed => @failed.push(id)
    :helped => @is_solved = true
  }

  @following = none
  true
}

test "the server accepts, counts and suggests just what a plain model does" (rounds: [Round; 3])
    with scenarios {
  set_time_limit(5m)
  play(() => {
    Office { ann, book, case_id, .. } = take Office()
    var model = Expected {}
    for round in rounds {
      id = if round.is_neem { book.neem } else { book.ash }
      expect is_accepted(() => give(ann, case_id, id)) == model.accepts_advice(id)
      wait(24h * round.days, jumps: 1)
      model.today += round.days
      acted_on = march(model.today - round.days_ago)
      report: Report = match round.said {
        :helped => :ended(:helped(acted_on))
        :failed => :ended(:failed(acted_on))
        :could_not => :ended(:not_tried(:cost))
        :nothing_yet => :acted(acted_on)
      }

      expect is_accepted(() => ring(ann, case_id, report)) == model.accepts_answer(round, book.neem)
      if model.following is none and not model.is_solved {
        expect offers(ann, case_id).map(it => it.0).sorted()
          == [book.neem, book.ash].filter(it => not model.failed.has(it))
      }
    }

    expect ann.send(Server.results.overview(Choice {})).total.tally == Tally {
      helped: if model.is_solved { 1 } else { 0 },
      failed: model.failed.size,
      untried: model.untried,
    }
  })
}

// A refusal has to be one that's worded for the adviser, and not a broken rule or a panic.
fn is_accepted(call: fn() fails calls.CallError) -> Bool {
  call() catch refusal {
    expect refusal.kind is :invalid
    return false
  }

  true
}
