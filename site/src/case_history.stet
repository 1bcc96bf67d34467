// Everything that has been recorded in a case, from the first call on.
import time { Date }
import ../../src/cases { HistoryLine }
import ../../src/model/casework { Report }
import ../../src/model/history { Event }
import ./words

pub view CaseHistory(lines: [HistoryLine], today: Date) {
  <aside class="stack">
    <h2>"The story so far"</h2>
    <ol class="history">
      for i, line in lines key i {
        <li class={mark(line.event)}>
          <strong>{describe(line.event, today)}</strong>
          if not line.note.is_blank() { <q class="prose">{line.note}</q> }
          <small class="muted">"{words.day(line.day, today)} · {line.adviser}"</small>
        </li>
      }
    </ol>
  </aside>
}

fn describe(event: Event, today: Date) -> Text {
  match event {
    :opened => "The farmer rang"
    :advised(advice) => "Advised: {advice.guidance.title}"
    :withdrawn(advice) => "Taken back: {advice.guidance.title}"
    :called(report) => describe_call(report, today)
    :closed(closure) => "Closed: {words.closure(closure)}"
    :reopened => "Reopened"
  }
}

fn describe_call(report: Report, today: Date) -> Text {
  match report {
    :no_answer => "No answer"
    :not_yet(call_on) => "Not tried yet, so ask again on {words.day(call_on, today)}"
    :another_day(ring_on) => "Asked to be rung on {words.day(ring_on, today)}"
    :acted(day) => "Tried it on {words.day(day, today)}"
    :ended(:helped(day)) => "It helped, after trying it on {words.day(day, today)}"
    :ended(:failed(day)) => "It didn't help, after trying it on {words.day(day, today)}"
    :ended(:not_tried(barrier)) => "Couldn't try it: {barrier.label()}"
  }
}

fn mark(event: Event) -> Literal {
  match event {
    :called(:ended(:helped(_))) => "helped"
    :called(:ended(:failed(_))) => "failed"
    :called(:ended(:not_tried(_))) => "untried"
    else => ""
  }
}
