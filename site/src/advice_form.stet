// Choosing the next advice for a case.
import calls { Seen }
import icons { Icon }
import time { Date }
import widgets/toasts
import ../../share/calendar { days_after }
import ../../src/callbacks
import ../../src/cases { CaseFile }
import ../../src/suggestions { Caution, Suggestion, Suggestions }
import ./badges { BarrierBadges }
import ./layout { Field }
import ./words

// Most farmers who can follow some advice have done so within this many days.
pub const usual_days_to_act = 3

pub view NextAdvice(file: CaseFile, suggested: Suggestions) {
  <div class="card stack">
    <h2>"What to advise"</h2>
    for i, title in suggested.ruled_out key i {
      <p class="ruled-out muted"><Icon name={icons.ban}/>"Ruled out, as it failed here: {title}"</p>
    }
    if suggested.offered.is_empty() {
      <p class="alert warning">
        "The book has no more advice for this problem. A senior adviser can add some, or the case can be closed."
      </p>
      <a href="/advice?search={file.summary.problem}">"See this problem in the advice book"</a>
    } else if file.summary.holding is :mine {
      <AdviceForm file={file} offered={suggested.offered}/>
    } else {
      <ul class="list">
        for offer in suggested.offered key offer.listing.id { <li><Offer offer={offer}/></li> }
      </ul>
    }
  </div>
}

view AdviceForm(file: CaseFile, offered: [Suggestion]) {
  fn give(recommendation_id: Text?, call_on: Date) {
    offer = offered.first_where(it => it.listing.id == recommendation_id)
      else fail calls.invalid("Choose the advice that you gave.")
    await Server.callbacks.advise(file.summary.id, Seen.of(offer.listing), call_on)
    toasts.show("The advice is recorded, and the callback is booked.", kind: :success)
  }

  <form on.submit={await give(form)}>
    <fieldset class="choices offers" aria-label="Advice">
      for offer in offered key offer.listing.id {
        <label>
          <input
            type="radio"
            name="recommendation_id"
            value={offer.listing.id}
            aria-label={offer.listing.guidance.title}
          />
          <Offer offer={offer}/>
        </label>
      }
    </fieldset>
    <Field
      label="When to ask if they've tried it"
      name="call_on"
      type="date"
      value="{days_after(file.today, usual_days_to_act)}"
      required
    />
    <footer><button class="primary">"Give this advice"</button></footer>
  </form>
}

view Offer(offer: Suggestion) {
  live guidance = offer.listing.guidance

  <span class="offer">
    <strong>{@guidance.title}</strong>
    <span class="prose">{@guidance.instructions}</span>
    <small class="facts muted">
      <span>{words.success(offer.tally)}</span>
      <span>"Shows in {words.days(@guidance.wait_days)}"</span>
    </small>
    if not offer.barriers.is_empty() {
      <small class="chips muted">
        "Couldn't try it:"<BarrierBadges barriers={offer.barriers}/>
      </small>
    }
    if offer.caution is some(caution) { <small class="caution danger">{warning(caution)}</small> }
  </span>
}

fn warning(caution: Caution) -> Text {
  match caution {
    :could_not_try(barrier) =>
      "This farmer couldn't try it before: {words.barrier(barrier).lower_ascii()}."
    :failed_in_another_case => "It didn't help this farmer in another case."
  }
}
