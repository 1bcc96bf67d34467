// Choosing the next advice for a case.
import calls
import icons { Icon }
import widgets/toasts
import ../../share/calendar { days_after }
import ../../src/callbacks
import ../../src/cases { CaseFile }
import ../../src/recommendations { Listing }
import ../../src/suggestions { Caution, Suggestion, Suggestions }
import ./badges { BarrierBadges }
import ./layout { Field }
import ./words

// Most farmers who can follow some advice have done so within this many days.
pub const usual_days_to_act = 3

pub view NextAdvice(file: CaseFile, suggested: Suggestions) {
  <div class="card stack">
    <h2>"What to advise"</h2>
    for i, title in suggested.ruled_out key i {
      <p class="ruled-out muted"><Icon name={icons.ban}/>"Ruled out, as it failed here: {title}"</p>
    }
    if suggested.offered.is_empty() {
      <p class="alert warning">
        "The book has no more advice for this problem. A senior adviser can add some, or the case can be closed."
      </p>
      <a href="/advice?search={file.summary.problem}">"See this problem in the advice book"</a>
    } else if file.summary.holding is :mine {
      <AdviceChoices file={file} offered={suggested.offered} village={suggested.village}/>
    } else {
      <ul class="list">
        for offer in suggested.offered key offer.listing.id {
          <li><Offer offer={offer} village={suggested.village}/></li>
        }
      </ul>
    }
  </div>
}

view AdviceChoices(file: CaseFile, offered: [Suggestion], village: Str) {
  var chosen_id = ""

  <fieldset class="choices offers">
    <legend>"Choose the advice that you're giving"</legend>
    for offer in offered key offer.listing.id {
      <label>
        <input
          type="radio"
          name="advice"
          value={offer.listing.id}
          checked={@chosen_id == offer.listing.id}
          on.change={@chosen_id = offer.listing.id}
        />
        <Offer offer={offer} village={village}/>
      </label>
    }
  </fieldset>
  if offered.first_where(it => it.listing.id == @chosen_id) is some(chosen) {
    <GiveForm key={@chosen_id} file={file} listing={chosen.listing}/>
  }
}

// If a senior edits the advice while it's being read out, the next press is stopped to say so.
view GiveForm(file: CaseFile, listing: Listing) {
  live decision = calls.deciding_on(listing)

  <form
    on.submit={
      // allow(unchecked-edit): the date is only a suggestion, and replaces nothing.
      await Server.callbacks.advise(file.summary.id, @decision.seen, form)
      toasts.show("The advice is recorded, and the callback is booked.", kind: :success)
    }
  >
    <Field
      label="When to ask if they've tried it"
      name="call_on"
      type="date"
      value="{days_after(file.today, usual_days_to_act)}"
      required
    />
    <footer><button class="primary">"Give this advice"</button></footer>
  </form>
}

view Offer(offer: Suggestion, village: Str) {
  live guidance = offer.listing.guidance

  <span class="offer">
    <strong>{@guidance.title}</strong>
    <span class="prose">{@guidance.instructions}</span>
    <small class="facts muted">
      <span>{words.success(offer.tally)}</span>
      <span>"Shows in {words.days(@guidance.wait_days)}"</span>
    </small>
    if not offer.barriers.is_empty() {
      <small class="chips muted">
        "Couldn't try it:"<BarrierBadges barriers={offer.barriers}/>
      </small>
    }
    if offer.local is some(local) {
      <small class="local muted">
        <span>"In {words.village(village)}: {words.success(local.tally)}."</span>
        if not local.barriers.is_empty() {
          " Couldn't try it there: "<BarrierBadges barriers={local.barriers}/>
        }
      </small>
    }
    if offer.caution is some(caution) { <small class="caution danger">{warning(caution)}</small> }
  </span>
}

fn warning(caution: Caution) -> Text {
  match caution {
    :could_not_try(barrier) =>
      "This farmer couldn't try it before: {barrier.label().lower_ascii()}."
    :failed_in_another_case => "It didn't help this farmer in another case."
  }
}
