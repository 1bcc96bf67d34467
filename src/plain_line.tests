// A plain model of the whole line, written from SPEC.md and NOTES.md. It shares no logic with the
// server, which drawn_runs.tests compares it with. Days are those of March, and run past its end.
import ../share/barriers { Barrier }
import ./model/casework { Closure }

pub type Adviser = ann | bo | sam  // Sam is a senior.
pub type Caller = grace | juma

pub table Pest | crop: Str {
  worm         | "Maize"
  rust         | "Wheat"
}

pub table Village | spellings: [Str] {
  kitale          | ["Kitale", "KITALE", " kita\u{200b}le"]
  saboti          | ["Saboti Hill", "saboti  hill"]
  nowhere         | ["", " ", "\u{a0}"]
}

// They're written in the book in this order.
pub table Remedy | pest: Pest | first_wait: Int {
  neem           | :worm      | 7
  ash            | :worm      | 3
  soap           | :worm      | 1
  copper         | :rust      | 2
}

pub type Ending = helped(day: Int) | failed(day: Int) | could_not(Barrier)

pub type Said =
  | nothing
  | not_yet(call_on: Int)
  | another_day(day: Int)
  | tried(day: Int)
  | ended(Ending)

// What an adviser can try to do to a case.
pub type Work =
  | pick_up
  | put_back
  | free(holder: Adviser)
  | advise(Remedy, call_on: Int)
  | withdraw
  | record(Said)
  | close(Closure)
  | reopen

pub type Step =
  | open(Caller, Pest)
  | work(case: Int, Work)
  | set_retired(Remedy, Bool)
  | set_wait(Remedy, days: Int)
  | move(Caller, Village, spelling: Text)
  | pass(minutes: Int)
  | restart

pub data Following { remedy: Remedy, wait: Int, given_on: Int, acted_on: Int? = none }

// Each time that advice is given, it gets one of these, which is then kept up to date.
pub type Standing = followed | ended(Ending) | lost(Closure) | mistaken
pub data Giving { case: Int, remedy: Remedy, day: Int, standing: Standing = :followed }

pub data PlainCase {
  caller: Caller,
  pest: Pest,
  due_on: Int,
  earliest_day: Int,  // on which the farmer can have acted
  holder: Adviser?,
  held_since: Int,
  following: Following? = none,
  ended: List<(Remedy, Ending)> = [],
  missed_calls: Int = 0,
  closure: Closure? = none,
  history_size: Int = 1,
}

pub data PlainLine {
  minute: Int = 9 * 60,  // since March began
  cases: List<PlainCase> = [],
  homes: List<(Village, Text)> = [(:kitale, "Kitale"), (:kitale, "Kitale")],  // one for each Caller
  givings: List<Giving> = [],
  reports: List<Giving> = [],  // those that have ended, in the order that they did
  retired: List<Remedy> = [],
  waits: Map<Remedy, Int> = Map(),
}

pub fn PlainLine.today(self) -> Int { 1 + @minute / (24 * 60) }
pub fn PlainLine.wait_for(self, remedy: Remedy) -> Int { @waits.get(remedy) else remedy.first_wait }

// Takes the step if it's allowed, and says whether it was.
pub fn PlainLine.accepts(edit self, who: Adviser, step: Step) -> Bool {
  match step {
    :open(caller, pest) => {
      if @has_open_case(caller, pest) { return false }
      @cases.push(PlainCase {
        caller,
        pest,
        due_on: @today(),
        earliest_day: @today(),
        holder: who,
        held_since: @minute,
      })
    }
    :work(index, work) => {
      @cases[index] = @after_work(@cases[index], who, work) else return false
      @keep_score(index, work)
    }
    :set_retired(_, _) | :set_wait(_, _) if who is not :sam => return false
    :set_retired(remedy, is_retired) => {
      @retired.retain(it => it != remedy)
      if is_retired { @retired.push(remedy) }
    }
    :set_wait(remedy, days) => @waits[remedy] = days
    :move(caller, village, spelling) => {
      if who is not :sam and not @cases.any(it => it.caller == caller and it.holder == who) {
        return false
      }

      @homes[Int(caller)] = (village, spelling)
    }
    :pass(minutes) => @minute += minutes
    :restart => {}
  }

  true
}

fn PlainLine.keep_score(edit self, case: Int, work: Work) {
  if work is :advise(remedy, _) { @givings.push(Giving { case, remedy, day: @today() }) }
  latest = @givings.find_last_where(it => it.case == case) else return
  is_following = @cases[case].following is not none
  @givings[latest].standing = match work {
    :withdraw => :mistaken
    :record(:ended(ending)) => :ended(ending)
    :close(:mistake) if is_following => :mistaken
    :close(closure) if is_following => :lost(closure)
    :reopen if is_following => :followed
    else => return
  }

  if work is :record(:ended(_)) { @reports.push(@givings[latest]) }
}

fn PlainLine.has_open_case(self, caller: Caller, pest: Pest) -> Bool {
  @cases.any(it => it.caller == caller and it.pest == pest and it.closure is none)
}

pub fn PlainLine.has_lapsed(self, case: PlainCase) -> Bool { @minute - case.held_since >= 60 }

// Returns none if the work is refused.
fn PlainLine.after_work(self, take case: PlainCase, who: Adviser, work: Work) -> PlainCase? {
  today = @today()
  if work is not :pick_up | :free(_) | :reopen and case.holder != who { return none }
  if work is not :pick_up | :put_back | :free(_) { case.history_size += 1 }
  match work {
    :pick_up => {
      is_taken = case.holder is some(holder) and holder != who and not @has_lapsed(case)
      if is_taken or case.closure is not none { return none }
      PlainCase { ..case, holder: who, held_since: @minute }
    }
    :put_back => PlainCase { ..case, holder: none }
    :free(holder) => {
      if who is not :sam or case.holder != holder { return none }
      PlainCase { ..case, holder: none }
    }
    :advise(remedy, call_on) => {
      if case.following is not none or not @usable(case).has(remedy) { return none }
      if call_on <= today or call_on > today + 365 { return none }
      following = Following { remedy, wait: @wait_for(remedy), given_on: today }
      PlainCase { ..case, following, due_on: call_on, missed_calls: 0, holder: none }
    }
    :withdraw => {
      if (try case.following).acted_on is not none { return none }
      PlainCase { ..case, following: none, due_on: today, missed_calls: 0 }
    }
    :record(said) => @after_call(case, said)
    :close(:solved) => none
    :close(closure) => PlainCase { ..case, closure, holder: none }
    :reopen => {
      if case.closure is none | some(:solved) or @has_open_case(case.caller, case.pest) {
        return none
      }

      due_on = max(case.due_on, today)
      PlainCase { ..case, closure: none, due_on, missed_calls: 0, holder: who, held_since: @minute }
    }
  }
}

fn PlainLine.after_call(self, case: PlainCase, said: Said) -> PlainCase? {
  today = @today()
  var next = PlainCase { ..case, holder: none, missed_calls: 0 }
  match said {
    :nothing => {
      next.missed_calls = case.missed_calls + 1
      next.due_on = max(case.due_on, today + 1)
    }
    :not_yet(call_on) => {
      if call_on <= today or call_on > today + 365 { return none }
      next.following = Following { ..try case.following, acted_on: none }
      next.due_on = call_on
    }
    :another_day(day) => {
      if day <= today or day > today + 365 { return none }
      if case.following is some(advice)
          and advice.acted_on is some(acted_on)
          and day < acted_on + advice.wait {
        return none
      }

      next.due_on = day
    }
    :tried(day) => {
      advice = try case.following
      if day < case.earliest_day or day > today { return none }
      next.following = Following { ..advice, acted_on: day }
      next.due_on = if day + advice.wait > today { day + advice.wait } else { today + 3 }
    }
    :ended(ending) => {
      advice = try case.following
      if ending is :helped(day) | :failed(day)
          and (day < case.earliest_day or day + advice.wait > today) {
        return none
      }

      next.ended.push((advice.remedy, ending))
      next.following = none
      next.due_on = today
      next.earliest_day = today
      next.held_since = @minute
      if ending is :helped(_) { next.closure = :solved } else { next.holder = case.holder }
    }
  }

  next
}

// ## What the screens should show

// What an adviser has chosen on Results. The crop is that of `pest`.
pub data Wanted {
  first: Int? = none,
  last: Int? = none,
  pest: Pest? = none,
  village: Village? = none,
}

pub fn PlainLine.spelling_of(self, village: Village) -> Text {
  if village is :nowhere { "" } else { @homes.first_where(it => it.0 == village)?.1 else "" }
}

pub fn PlainLine.is_wanted(self, giving: Giving, wanted: Wanted) -> Bool {
  (wanted.first else 0) <= giving.day <= (wanted.last else Int.max_value())
    and (wanted.village is none or wanted.village == @homes[Int(@cases[giving.case].caller)].0)
}

pub fn PlainCase.endings_of(self, remedy: Remedy) -> List<Ending> {
  @ended.filter(it => it.0 == remedy).map(it => it.1)
}

fn PlainCase.has_failed(self, remedy: Remedy) -> Bool {
  @endings_of(remedy).any(it => it is :failed(_))
}

pub fn PlainLine.endings_of(self, remedy: Remedy) -> List<Ending> {
  @cases.flat_map(case => case.endings_of(remedy))
}

pub fn PlainLine.usable(self, case: PlainCase) -> List<Remedy> {
  Remedy.all.filter(it => it.pest == case.pest and not @retired.has(it) and not case.has_failed(it))
}

pub fn PlainLine.has_failed_for(self, caller: Caller, remedy: Remedy) -> Bool {
  @cases.any(case => case.caller == caller and case.has_failed(remedy))
}

pub fn PlainLine.suggested(self, case: PlainCase) -> List<Remedy> {
  if case.following is not none or case.closure is not none { return [] }
  @usable(case).sorted_by(remedy => {
    helped = @endings_of(remedy).count(it => it is :helped(_))
    tried = @endings_of(remedy).count(it => it is not :could_not(_))
    comes_last = @has_failed_for(case.caller, remedy) or not case.endings_of(remedy).is_empty()
    (comes_last, -(helped + 1) * 1_000_000 / (tried + 2))
  })
}
