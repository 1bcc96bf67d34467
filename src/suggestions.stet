// What to advise next in a case.
import server/backend { User }
import ./access
import ./model/attempts { Attempt, Barrier, Outcome, has_failed }
import ./model/casework { Case }
import ./model/tallies { BarrierCount, Tally, count_barriers }
import ./recommendations { Listing, listings_for }
import ./state { State }

// A reason to think twice about some advice for this farmer.
pub type Caution = could_not_try(Barrier) | failed_in_another_case

pub data Suggestion {
  listing: Listing,
  tally: Tally,
  barriers: List<BarrierCount>,
  caution: Caution?,
}

// `ruled_out` has the title of each piece of advice that has failed in the case.
pub data Suggestions { offered: List<Suggestion> = [], ruled_out: List<Text> = [] }

// Offers the most promising advice first, and any that has a caution last.
export query for_case(_user: User, db: State, id: Text) -> Suggestions {
  claim if succeeds and db.cases.row(id) is some(saved) {
    every offer in result.offered { not has_failed(saved.attempts, offer.listing.id) }
  }

  case = access.case(db, id)
  if case.stage is not :needs_advice or case.closure is not none { return Suggestions {} }

  similar = db.cases.all_with_key(it => it.problem, case.problem_id).values()
  candidates = listings_for(db, case.problem_id).map(listing => weigh(listing, case, similar))
  failures = case.attempts.filter(attempt => attempt.outcome is :failed(_))
  Suggestions {
    offered: shortlist(candidates, case.attempts),
    ruled_out: failures.map(attempt => Text(attempt.advice.guidance.title)),
  }
}

pub fn has_any(db: State, case: Case) -> Bool {
  listings_for(db, case.problem_id).any(listing => is_usable(listing, case.attempts))
}

fn is_usable(listing: Listing, past: [Attempt]) -> Bool {
  not listing.is_retired and not has_failed(past, listing.id)
}

fn shortlist(candidates: [Suggestion], past: [Attempt]) -> List<Suggestion> {
  // Nothing that has failed in the case is offered.
  claim every offer in result { not has_failed(past, offer.listing.id) }

  // Everything else is, unless it's been retired.
  claim every candidate in candidates {
    candidate.listing.is_retired or has_failed(past, candidate.listing.id) or result.has(candidate)
  }

  usable = candidates.filter(it => is_usable(it.listing, past))
  usable.sorted_by(it => (it.caution is not none, -it.tally.promise()))
}

// `similar` is every case of the same problem, including this one.
fn weigh(listing: Listing, case: Case, similar: [Case]) -> Suggestion {
  outcomes = similar.flat_map(other => outcomes_of(listing, other))
  Suggestion {
    listing,
    tally: Tally.of(outcomes),
    barriers: count_barriers(outcomes),
    caution: caution_for(listing, case, similar),
  }
}

fn caution_for(listing: Listing, case: Case, similar: [Case]) -> Caution? {
  if similar.any(
    other => other.farmer_id == case.farmer_id and has_failed(other.attempts, listing.id)
  ) {
    return :failed_in_another_case
  }

  if outcomes_of(listing, case).last() is some(:not_tried(barrier)) {
    :could_not_try(barrier)
  } else {
    none
  }
}

fn outcomes_of(listing: Listing, case: Case) -> List<Outcome> {
  case.attempts.filter_map(it => if it.advice.recommendation_id == listing.id {
    it.outcome
  } else {
    none
  })
}
