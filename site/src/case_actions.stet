// The less usual things that a callback's holder can do.
import calls
import time { Date }
import widgets/dialog
import ../../src/callbacks
import ../../src/cases { CaseFile }
import ../../src/model/casework { Closure, Note }
import ./layout { FormButtons, FormDialog }
import ./recording { DayAskedField, another_day, record_call }
import ./words

pub view CaseActions(file: CaseFile) {
  live decision = calls.deciding_on(file.revision)
  var is_closing = false
  var is_asking_day = false

  fn withdraw() {
    detail = "Do this if it was chosen by mistake. It won't be counted in any result."
    if await dialog.confirm("Take back this advice?", detail: detail, accept: "Take it back") {
      await Server.callbacks.withdraw(@decision.seen)
    }
  }

  fn ring_another_day(ring_on: Date?, note: Note) {
    await record_call(@decision.seen, another_day(ring_on), note)
  }

  <div class="row">
    if file.summary.status is :advised {
      <button class="small" on.click={await withdraw()}>"Wrong advice was recorded"</button>
    } else if file.summary.status is :needs_advice {
      <button
        class="small"
        on.click={await Server.callbacks.record(@decision.seen, :no_answer, "")}
      >
        "No answer"
      </button>
      <button class="small" on.click={@is_asking_day = true}>"Ring another day"</button>
    }
    <button class="small" on.click={@is_closing = true}>"Close without a result"</button>
  </div>
  if @is_asking_day {
    <FormDialog heading="When to ring back" on.close={@is_asking_day = false}>
      <form on.submit={await ring_another_day(form)}>
        <DayAskedField/>
        <label>"Note" <textarea name="note"></textarea></label>
        <FormButtons submit="Record the call" on.cancel={@is_asking_day = false}/>
      </form>
    </FormDialog>
  }
  if @is_closing {
    <FormDialog heading="Close this case" on.close={@is_closing = false}>
      <form on.submit={await Server.callbacks.close(@decision.seen, form)}>
        <label>
          "Why?"
          <select name="closure">
            for closure in Closure.all if closure is not :solved {
              <option value={closure.name}>{words.closure(closure)}</option>
            }
          </select>
        </label>
        <label>"Closing note" <textarea name="note"></textarea></label>
        <small class="muted">
          "This doesn't count against any advice, and the case can be reopened."
        </small>
        <FormButtons submit="Close the case" on.cancel={@is_closing = false}/>
      </form>
    </FormDialog>
  }
}
