// Three advisers take long runs of drawn steps, fair and unfair, on the real server and on the
// plain model. After each step, the two have to agree on whether it was accepted, and on what's
// shown.
import calls { Edit, Seen }
import random { Rng }
import url { Param }
import server/scenarios { TestClient, kill, start, wait }
import ../share/barriers { Barrier }
import ./board { Queue }
import ./callbacks
import ./cases { Status }
import ./choices { Choice }
import ./farmers { Details }
import ./main { play }
import ./model/attempts { Outcome }
import ./model/casework { Closure, Report }
import ./model/tallies { BarrierCount, LossCount, Tally }
import ./plain_line {
  Adviser, Caller, Ending, Pest, PlainCase, PlainLine, Remedy, Said, Step, Village, Wanted, Work,
}
import ./problems { Topic }
import ./recommendations
import ./results
import ./scores { Score }
import ./suggestions { Caution, LocalRecord, Suggestions }
import ./testing/accounts { invited, signed_in }
import ./testing/days { march }
import ./testing/drawing { one_of }
import ./testing/steps { add_farmer, downloaded, file_for, guidance_for, listing }

test "the server accepts and shows just what a plain model of the line does" (seed: u32)
    with scenarios {
  set_time_limit(5m)
  play(() => { _ = compare_run(seed, step_count: 100) })
}

test "a long run has every kind of step accepted, and every kind that can be, refused"
    with scenarios {
  set_time_limit(5m)
  play(() => {
    answers = compare_run(1, step_count: 600)
    expect Kind.all.filter(kind => not answers.has((kind, true))) == []
    expect Kind.all.filter(kind => not answers.has((kind, false))) == [:minutes, :days, :restart]
  })
}

// Returns each kind of step that was taken, with whether it was accepted.
fn compare_run(seed: Int, step_count: Int) -> Set<(Kind, Bool)> {
  var rng = random.new(seed)
  var server = RealLine()
  var model = PlainLine {}
  var answers = Set<(Kind, Bool)>()
  for _ in 0..step_count {
    (who, kind, step) = draw_step(edit rng, model)
    is_accepted = server.accepts(who, step)
    expect (who, step, is_accepted) == (who, step, model.accepts(who, step))
    answers.add((kind, is_accepted))

    reader = one_of(edit rng, Adviser.all)
    if step is :work(index, _) { server.expect_case(model, reader, index) }
    if not model.cases.is_empty() {
      server.expect_case(model, reader, rng.below(model.cases.size))
    }

    server.expect_board(model, reader, one_of(edit rng, Queue.all))
    (wanted, choice) = draw_choice(edit rng, model)
    server.expect_results(model, reader, one_of(edit rng, Remedy.all), wanted, choice)
    server.expect_download(model, reader, wanted, choice)
  }

  answers
}

// ## Drawing steps

table Kind    | weight: F64 {
  open        | 5.0
  pick_up     | 3.0
  put_back    | 1.0
  free        | 2.0
  advise      | 2.0
  withdraw    | 3.0
  no_answer   | 3.0
  not_yet     | 3.0
  another_day | 5.0
  tried       | 6.0
  helped      | 4.0
  failed      | 8.0
  could_not   | 4.0
  close       | 2.0
  reopen      | 3.0
  set_retired | 2.0
  set_wait    | 2.0
  move        | 4.0
  minutes     | 4.0
  days        | 7.0
  restart     | 2.0
}

// Wholly random steps would nearly all be refused, so most are what an open case needs next, by its
// holder, with days that are at or near the limits.
fn draw_step(edit rng: Rng, model: PlainLine) -> (Adviser, Kind, Step) {
  anyone = one_of(edit rng, Adviser.all)
  opening = Step.open(one_of(edit rng, Caller.all), one_of(edit rng, Pest.all))
  if model.cases.is_empty() { return (anyone, :open, opening) }

  var kind = Kind.all[rng.weighted(Kind.all.map(it => it.weight)) else panic("there are weights")]
  indexes = List.filled_by(model.cases.size, index => index)
  likely = indexes.filter(index => (model.cases[index].closure is none) != (kind is :reopen))
  index = one_of(edit rng, if likely.is_empty() or rng.chance(0.1) { indexes } else { likely })
  (case, today) = (model.cases[index], model.today())
  if case.closure is none and rng.chance(0.6) { kind = one_of(edit rng, next_moves(model, case)) }

  fitting = Remedy.all.filter(it => it.pest == case.pest)
  remedy = one_of(edit rng, if rng.chance(0.9) { fitting[..] } else { Remedy.all[..] })
  call_on = today + one_of(edit rng, [0, 1, 1, 2, 3, 3, 9, 365, 366])
  (given_on, ripe_day) =
    (case.following?.given_on else today, today - (case.following?.wait else 0))
  day = one_of(edit rng, [
    case.earliest_day - 1,
    case.earliest_day,
    given_on - 1,
    given_on,
    given_on,
    ripe_day,
    ripe_day,
    ripe_day + 1,
    today,
    today + 1,
  ])
  step: Step = match kind {
    :open => opening
    :pick_up => :work(index, :pick_up)
    :put_back => :work(index, :put_back)
    :free => :work(index, :free(one_of(edit rng, [case.holder else anyone, anyone])))
    :advise => :work(index, :advise(remedy, call_on))
    :withdraw => :work(index, :withdraw)
    :no_answer => :work(index, :record(:nothing))
    :not_yet => :work(index, :record(:not_yet(call_on)))
    :another_day => {
      result_day = (case.following?.acted_on else today) + (case.following?.wait else 0)
      :work(index, :record(:another_day(one_of(edit rng, [
        call_on,
        call_on,
        result_day - 1,
        result_day,
      ]))))
    }
    :tried => :work(index, :record(:tried(day)))
    :helped => :work(index, :record(:ended(:helped(day))))
    :failed => :work(index, :record(:ended(:failed(day))))
    :could_not => :work(index, :record(:ended(:could_not(one_of(edit rng, Barrier.all[..3])))))
    :close => :work(index, :close(one_of(edit rng, Closure.all)))
    :reopen => :work(index, :reopen)
    :set_retired => :set_retired(remedy, rng.chance(0.4))
    :set_wait => :set_wait(remedy, 1 + rng.below(4))
    :move => {
      village = one_of(edit rng, Village.all)
      :move(case.caller, village, one_of(edit rng, village.spellings))
    }
    :minutes => :pass(one_of(edit rng, [1, 30, 59, 60]))
    :days => :pass(24 * 60 * one_of(edit rng, [1, 1, 2, 3, 7]))
    :restart => :restart
  }

  if kind is :free | :set_retired | :set_wait and rng.chance(0.5) { return (:sam, kind, step) }
  is_for_anyone = kind is :pick_up | :free | :set_retired | :set_wait or rng.chance(0.2)
  (if is_for_anyone { anyone } else { case.holder else anyone }, kind, step)
}

// Any part may be left out. The days are at or beside one on which advice was given.
fn draw_choice(edit rng: Rng, model: PlainLine) -> (Wanted, Choice) {
  var wanted = Wanted {}, choice = Choice {}
  days = [1] + model.givings.map(it => it.day)
  ends = List.filled_by(2, _ => one_of(edit rng, days) + one_of(edit rng, [-1, 0, 0, 1])).sorted()
  if rng.chance(0.4) { (wanted.first, choice.first) = (ends[0], "{march(ends[0])}") }
  if rng.chance(0.4) { (wanted.last, choice.last) = (ends[1], "{march(ends[1])}") }
  if rng.chance(0.4) {
    pest = one_of(edit rng, Pest.all)
    (wanted.pest, choice.crop) = (pest, pest.crop.upper_ascii())
  }

  if rng.chance(0.4) {
    village = one_of(edit rng, Village.all)
    (wanted.village, choice.no_village) = (village, village is :nowhere)
    if village is not :nowhere { choice.village = one_of(edit rng, village.spellings) }
  }

  (wanted, choice)
}

fn next_moves(model: PlainLine, case: PlainCase) -> List<Kind> {
  if case.holder is none { return [:pick_up] }
  advice = case.following
    else return if model.usable(case).is_empty() { [:close, :put_back] } else { [:advise] }
  if advice.given_on + advice.wait > model.today() {
    [:days, :days, :days, :tried, :could_not, :not_yet, :another_day, :withdraw]
  } else {
    [:helped, :helped, :failed, :failed, :tried]
  }
}

// ## The real server

// Each list is in the order of the model's type, or of its cases.
data RealLine {
  advisers: List<(TestClient, Text)>,
  farmer_ids: List<Text>,
  problem_ids: List<Text>,
  advice_ids: List<Text>,
  case_ids: List<Text> = [],
}

fn RealLine.new() -> RealLine {
  advisers = Adviser.all.map(it => invited(it.name, if it is :sam { :senior } else { :adviser }))
  sam = advisers[Int(Adviser.sam)].0
  problem_ids =
    Pest.all.map(it => sam.send(Server.problems.add(Topic { crop: it.crop, name: it.name })))
  advice_ids = Remedy.all.map(it => {
    sam.send(
      Server.recommendations.add(problem_ids[Int(it.pest)], guidance_for(it.name, it.first_wait))
    )
  })

  RealLine {
    advisers,
    farmer_ids: Caller.all.map(it => add_farmer(sam, it.name)),
    problem_ids,
    advice_ids,
  }
}

fn RealLine.client(self, who: Adviser) -> read TestClient { @advisers[Int(who)].0 }
fn RealLine.id_of(self, remedy: Remedy) -> Text { @advice_ids[Int(remedy)] }

// A refusal has to be one that's worded for the adviser, and not a broken rule or a panic.
fn RealLine.accepts(edit self, who: Adviser, step: Step) -> Bool {
  @take_step(copy @client(who), step) catch refusal {
    expect refusal.kind is :invalid | :forbidden
    return false
  }

  true
}

fn RealLine.take_step(edit self, client: TestClient, step: Step) {
  match step {
    :open(caller, pest) => {
      opening = Server.callbacks.open(@farmer_ids[Int(caller)], @problem_ids[Int(pest)], "")
      @case_ids.push(client.send(opening))
    }
    :work(index, work) => @do_work(client, @case_ids[index], work)
    :set_retired(remedy, is_retired) =>
      client.send(Server.recommendations.set_retired(@id_of(remedy), is_retired))
    :set_wait(remedy, days) => {
      change = Edit.of(listing(client, @id_of(remedy)).guidance, guidance_for(remedy.name, days))
      _ = client.send(Server.recommendations.reword(@id_of(remedy), change))
    }
    :move(caller, _, village) => {
      id = @farmer_ids[Int(caller)]
      saved = client.send(Server.farmers.profile(id)).village
      was = Details { name: caller.name, village: saved, phone: "0712 345 678" }
      _ = client.send(Server.farmers.correct(id, Edit.of(was, Details { ..was, village })))
    }
    :pass(minutes) => {
      wait(1m * minutes, jumps: 1)

      // A long run outlasts a session, so everyone signs in on each new day.
      if minutes > 60 {
        for who in Adviser.all { @advisers[Int(who)].0 = signed_in(who.name) }
      }
    }
    :restart => {
      kill()
      start([])
    }
  }
}

fn RealLine.do_work(self, client: TestClient, id: Str, work: Work) {
  seen = Seen.of(file_for(client, id).revision)
  client.send(match work {
    :pick_up => Server.callbacks.pick_up(id)
    :put_back => Server.callbacks.put_back(id)
    :free(holder) => Server.callbacks.free(id, @advisers[Int(holder)].1)
    :advise(remedy, call_on) =>
      Server.callbacks.advise(id, Seen.of(listing(client, @id_of(remedy))), march(call_on))
    :withdraw => Server.callbacks.withdraw(seen)
    :record(said) => Server.callbacks.record(seen, report_of(said), "")
    :close(closure) => Server.callbacks.close(seen, closure, "")
    :reopen => Server.callbacks.reopen(id)
  })
}

table report_of(said: Said) -> Report {
  :nothing          => :no_answer
  :not_yet(call_on) => :not_yet(march(call_on))
  :another_day(day) => :another_day(march(day))
  :tried(day)       => :acted(march(day))
  :ended(ending)    => :ended(outcome_of(ending))
}

table outcome_of(ending: Ending) -> Outcome {
  :helped(day)        => :helped(march(day))
  :failed(day)        => :failed(march(day))
  :could_not(barrier) => :not_tried(barrier)
}

// ## Reading it back

fn RealLine.expect_case(self, model: PlainLine, reader: Adviser, index: Int) {
  (case, file) = (model.cases[index], file_for(@client(reader), @case_ids[index]))
  expect file.summary.status == status_in(model, case)
  expect file.summary.due_on == if case.closure is none { some(march(case.due_on)) } else { none }
  expect (file.summary.missed_calls, file.history.size) == (case.missed_calls, case.history_size)
  expect file.stage.advice()
      .map(it => (it.recommendation_id, Int(it.guidance.wait_days), it.given_on))
    == case.following.map(it => (@id_of(it.remedy), it.wait, march(it.given_on)))
  expect (if file.stage is :acted(_, day) { some(day) } else { none })
    == case.following?.acted_on.map(march)
  expect file.earliest_day_acted == march(case.earliest_day)

  expect match file.summary.holding {
    :free => case.holder is none
    :mine => case.holder == reader
    :theirs(holder) => case.holder?.name == holder.name and not model.has_lapsed(case)
    :lapsed(holder) => case.holder?.name == holder.name and model.has_lapsed(case)
  }

  is_calling = model.cases.any(it => it.caller == case.caller and it.holder == reader)
  expect (file.phone is not none) == (reader is :sam or is_calling)

  Suggestions { offered, village, .. } =
    take @client(reader).send(Server.suggestions.for_case(@case_ids[index]))
  expect offered.map(it => (it.listing.id, it.tally, it.barriers, it.caution))
    == model.suggested(case).map(it => {
      endings = model.endings_of(it)
      (@id_of(it), tally_of(endings), barriers_of(endings), caution_in(model, case, it))
    })

  home = model.homes[Int(case.caller)].0
  expect offered.is_empty() or village == model.spelling_of(home)
  expect offered.map(it => it.local) == model.suggested(case).map(it => record_in(model, it, home))
}

fn RealLine.expect_board(self, model: PlainLine, reader: Adviser, queue: Queue) {
  by_day = List
    .filled_by(model.cases.size, index => (model.cases[index], @case_ids[index]))
    .filter(it => it.0.closure is none)
    .sorted_by(it => it.0.due_on)
  board = @client(reader).send(Server.board.show(queue, 1))
  expect board.today == march(model.today())
  expect board.mine.map(row => row.id) == by_day.filter(it => it.0.holder == reader).map(it => it.1)
  expect board.rows.map(row => row.id)
    == by_day.filter(it => it.0.holder != reader and queue_in(model, it.0) == queue).map(it => it.1)
}

fn RealLine.expect_results(
  self,
  model: PlainLine,
  reader: Adviser,
  remedy: Remedy,
  wanted: Wanted,
  choice: Choice,
) {
  listed = Remedy.all.filter(it => wanted.pest is none or wanted.pest == it.pest)
  overview = @client(reader).send(Server.results.overview(choice))
  expect overview.rows.map(row => (row.title, row.score))
    == listed.map(it => (Text(it.name), score_of(model, [it], wanted)))
  expect overview.total == score_of(model, listed, wanted)

  // This finds each attempt's call in the history. No run gets past the 50 that it lists.
  detail = @client(reader).send(Server.results.detail(@id_of(remedy), choice))
  expect detail.row.score == score_of(model, [remedy], wanted)
  expect detail.villages.map(it => (it.name, it.score)) == by_village(model, remedy, wanted)
  reports = model.reports.filter(it => it.remedy == remedy and model.is_wanted(it, wanted))
  expect detail.latest.map(it => (it.case_id, it.outcome)) == reports.reversed().map(it => {
    :ended(ending) = it.standing else panic("a report ends its advice")
    (@case_ids[it.case], outcome_of(ending))
  })
}

fn RealLine.expect_download(
  self,
  model: PlainLine,
  reader: Adviser,
  wanted: Wanted,
  choice: Choice,
) {
  var expected = List<Text>()
  for remedy in Remedy.all.filter(it => wanted.pest is none or wanted.pest == it.pest) {
    for (village, score) in by_village(model, remedy, wanted) {
      Tally { helped, failed, untried } = score.tally
      reasons = Barrier.all.map(
        it => "{score.barriers.first_where(met => met.barrier == it)?.count else 0}"
      )
      expected.push(
        "{remedy.pest.crop},{remedy.pest.name},{remedy.name},{village},{score.given},"
          + "{helped},{failed},{untried},{reasons.join(",")},{score.pending},{score.lost}"
      )
    }
  }

  query = url.build_query([
    Param { name: "first", value: choice.first },
    Param { name: "last", value: choice.last },
    Param { name: "crop", value: choice.crop },
    Param { name: "village", value: choice.village },
    Param { name: "no_village", value: "{choice.no_village}" },
  ])
  expect downloaded(@client(reader), query).map(row => row.join(",")) == expected
}

fn status_in(model: PlainLine, case: PlainCase) -> Status {
  if case.closure is some(closure) {
    return if closure is :solved { :solved } else { :closed }
  }

  if case.following is some(advice) {
    return if advice.acted_on is none { :advised } else { :acted }
  }

  if model.usable(case).is_empty() { :out_of_advice } else { :needs_advice }
}

fn queue_in(model: PlainLine, case: PlainCase) -> Queue {
  if status_in(model, case) is :out_of_advice { return :stuck }
  if case.due_on > model.today() { :later } else { :due }
}

fn caution_in(model: PlainLine, case: PlainCase, remedy: Remedy) -> Caution? {
  if model.has_failed_for(case.caller, remedy) { return :failed_in_another_case }
  :could_not(barrier) = try case.endings_of(remedy).last() else return none
  :could_not_try(barrier)
}

fn score_of(model: PlainLine, remedies: [Remedy], wanted: Wanted) -> Score {
  givings = model.givings.filter(it => remedies.has(it.remedy) and model.is_wanted(it, wanted))
  standings = givings.map(it => it.standing)
  endings = standings.filter_map(it => if it is :ended(ending) { some(ending) } else { none })
  losses = Closure.all
    .filter(it => standings.has(:lost(it)))
    .map(closure => LossCount { closure, count: standings.count(it => it == :lost(closure)) })

  Score {
    given: standings.count(it => it is not :mistaken),
    tally: tally_of(endings),
    barriers: barriers_of(endings),
    pending: standings.count(it => it is :followed),
    lost: losses.sum(it => it.count),
    losses: losses.sorted_by(it => -it.count),
  }
}

fn record_in(model: PlainLine, remedy: Remedy, village: Village) -> LocalRecord? {
  there = model.cases.filter(case => model.homes[Int(case.caller)].0 == village)
  endings = there.flat_map(case => case.endings_of(remedy))
  if village is :nowhere or endings.is_empty() { return none }
  LocalRecord { tally: tally_of(endings), barriers: barriers_of(endings) }
}

fn by_village(model: PlainLine, remedy: Remedy, wanted: Wanted) -> List<(Text, Score)> {
  Village.all
    .filter(it => wanted.village is none or wanted.village == it)
    .map(it => (model.spelling_of(it), score_of(model, [remedy], Wanted { ..wanted, village: it })))
    .filter(it => it.1.given > 0)
}

fn tally_of(endings: [Ending]) -> Tally {
  Tally {
    helped: endings.count(it => it is :helped(_)),
    failed: endings.count(it => it is :failed(_)),
    untried: endings.count(it => it is :could_not(_)),
  }
}

fn barriers_of(endings: [Ending]) -> List<BarrierCount> {
  met = Barrier.all.filter(it => endings.has(:could_not(it)))
  counts = met.map(barrier => BarrierCount {
    barrier,
    count: endings.count(it => it == :could_not(barrier)),
  })

  counts.sorted_by(it => -it.count)
}
