// The questions of a callback, in the order that they're asked. Each answer brings up the next.
import calls
import time { Date }
import ../../share/barriers { Barrier }
import ../../share/calendar { days_after }
import ../../src/cases { CaseFile }
import ../../src/model/attempts { Advice }
import ../../src/model/casework { Note, Report }
import ./advice_form { usual_days_to_act }
import ./layout { Field }
import ./recording { DayAskedField, another_day, needed, record_call }
import ./words

table Answer  | label: Str {
  tried       | "Yes"
  not_yet     | "Not yet"
  could_not   | "They couldn't"
  no_answer   | "No answer"
  another_day | "Ring another day"
}

table Verdict | label: Str {
  helped      | "It helped"
  failed      | "It didn't help"
  unsure      | "Can't tell yet"
}

// The fields that only some answers ask for, and the note.
data FollowUp { call_on: Date?, ring_on: Date?, barrier: Barrier?, verdict: Verdict?, note: Note }

// `known_day` is the day that the farmer acted, if an earlier call has found that out.
pub view CallForm(file: CaseFile, advice: Advice, known_day: Date?) {
  var answer: Answer? = if known_day is none { none } else { Answer.tried }
  var acted_on = known_day
  live decision = calls.deciding_on(file.revision)
  live result_day = calendar.result_day(@acted_on, advice.guidance.wait_days)
  live has_waited = @result_day is some(day) and day <= file.today

  fn record(follow_up: FollowUp) {
    report = report_for(@answer, @acted_on, @has_waited, follow_up)
    await record_call(@decision.seen, report, follow_up.note)
  }

  // allow(unchecked-edit): a call adds to the case, and its revision catches any change.
  <form class="card" on.submit={await record(form)}>
    <fieldset class="choices answers">
      <legend>"Have they tried it?"</legend>
      for choice in Answer.all {
        <label>
          <input
            type="radio"
            name="answer"
            value={choice.name}
            checked={@answer == choice}
            on.change={@answer = choice}
          />
          {choice.label}
        </label>
      }
    </fieldset>
    if @answer == :tried {
      <Field
        label="On which day?"
        type="date"
        min="{file.earliest_day_acted}"
        max="{file.today}"
        value={edit @acted_on}
      />
      if @has_waited {
        <VerdictChoices/>
      } else if @result_day is some(day) {
        <p class="alert">
          "It's too early for a result. The next callback will be due on {words.day(day, file.today)}."
        </p>
      }
    } else if @answer == :not_yet {
      <Field
        label="Ask again on"
        name="call_on"
        type="date"
        value="{days_after(file.today, usual_days_to_act)}"
      />
    } else if @answer == :could_not {
      <BarrierChoices/>
    } else if @answer == :another_day {
      <DayAskedField/>
    }
    <label>"Note" <textarea name="note"></textarea></label>
    <footer><button class="primary">"Record the call"</button></footer>
  </form>
}

view VerdictChoices() {
  <fieldset class="choices">
    <legend>"Did it help?"</legend>
    for verdict in Verdict.all {
      <label><input type="radio" name="verdict" value={verdict.name}/>{verdict.label}</label>
    }
  </fieldset>
  <small class="muted">
    "A result is final. Advice that didn't help is never suggested in this case again."
  </small>
}

view BarrierChoices() {
  <fieldset class="choices">
    <legend>"What stopped them?"</legend>
    for barrier in Barrier.all {
      <label>
        <input type="radio" name="barrier" value={barrier.name}/>{barrier.label()}
      </label>
    }
  </fieldset>
  <small class="muted">"This doesn't count as a failure of the advice."</small>
}

fn report_for(answer: Answer?, acted_on: Date?, has_waited: Bool, follow_up: FollowUp) -> Report {
  match needed(answer, "Say whether they've tried it.") {
    :no_answer => :no_answer
    :another_day => another_day(follow_up.ring_on)
    :not_yet => :not_yet(needed(follow_up.call_on, "Choose a day to ask again."))
    :could_not => :ended(:not_tried(needed(follow_up.barrier, "Choose what stopped them.")))
    :tried => {
      day = needed(acted_on, "Enter the day that they tried it.")
      if not has_waited { return :acted(day) }
      match needed(follow_up.verdict, "Say whether it helped.") {
        :helped => :ended(:helped(day))
        :failed => :ended(:failed(day))
        :unsure => :acted(day)
      }
    }
  }
}
