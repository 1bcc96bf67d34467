// The advice that a case is following, and how far it has got.
import time { Date }
import ../../share/calendar
import ../../src/cases { CaseFile }
import ../../src/model/attempts { Advice }
import ./call_form { CallForm }
import ./words

pub view FollowedAdvice(file: CaseFile, advice: Advice, acted_on: Date?) {
  live guidance = advice.guidance
  live result_day = calendar.result_day(acted_on, @guidance.wait_days)

  <div class="card stack">
    <h2>{@guidance.title}</h2>
    if not @guidance.instructions.is_blank() { <p class="prose">{@guidance.instructions}</p> }
    <ol class="track">
      <li class="done"><small>"Advised"</small><b>{words.day(advice.given_on, file.today)}</b></li>
      <li class.done={acted_on is not none}>
        <small>"Farmer acted"</small>
        <b>
          if acted_on is some(day) { {words.day(day, file.today)} } else { "No word yet" }
        </b>
      </li>
      <li class.done={@result_day is some(day) and day <= file.today}>
        <small>"Result can show"</small>
        <b>
          if @result_day is some(day) {
            {words.day(day, file.today)}
          } else {
            "{words.days(@guidance.wait_days)} later"
          }
        </b>
      </li>
    </ol>
  </div>
  if file.summary.holding is :mine {
    <CallForm key={file.revision.entry_count} file={file} advice={advice} known_day={acted_on}/>
  }
}
