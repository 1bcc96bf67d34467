// What to advise next in a case.
import server/backend { User }
import ./access
import ./figures { Figure, counted, shown_by }
import ./model/attempts { Attempt, Barrier, has_failed }
import ./model/casework { Case }
import ./model/tallies { BarrierCount, Tally }
import ./recommendations { Listing, listings_for }
import ./scores { Findings, Score, findings_for }
import ./state { State }

// A reason to think twice about some advice for this farmer.
pub type Caution = could_not_try(Barrier) | failed_in_another_case

pub data Suggestion {
  listing: Listing,
  tally: Tally,
  barriers: List<BarrierCount>,
  caution: Caution?,
}

// `ruled_out` has the title of each piece of advice that has failed in the case.
pub data Suggestions { offered: List<Suggestion> = [], ruled_out: List<Text> = [] }

// Offers the most promising advice first, and any that has a caution last.
export query for_case(_user: User, db: State, id: Text) -> Suggestions {
  claim if succeeds and db.cases.row(id) is some(saved) {
    every offer in result.offered { not has_failed(saved.attempts, offer.listing.id) }
  }

  // Each has the same figures as on Results.
  claim if succeeds {
    every offer in result.offered {
      every figure: Figure {
        figure is :pending
          or shown_by(offer.tally, offer.barriers, figure) == counted(db, offer.listing.id, figure)
      }
    }
  }

  case = access.case(db, id)
  if case.stage is not :needs_advice or case.closure is not none { return Suggestions {} }

  found = findings_for(db, case.problem_id)
  theirs = db.cases.all_with_key(it => it.farmer, case.farmer_id).values()
  candidates = listings_for(db, case.problem_id)
    .map(listing => weigh(listing, found[listing.id], case, theirs))
  failures = case.attempts.filter(attempt => attempt.outcome is :failed(_))
  Suggestions {
    offered: shortlist(candidates, case.attempts),
    ruled_out: failures.map(attempt => Text(attempt.advice.guidance.title)),
  }
}

pub fn has_any(db: State, case: Case) -> Bool {
  listings_for(db, case.problem_id).any(listing => is_usable(listing, case.attempts))
}

fn is_usable(listing: Listing, past: [Attempt]) -> Bool {
  not listing.is_retired and not has_failed(past, listing.id)
}

fn shortlist(candidates: [Suggestion], past: [Attempt]) -> List<Suggestion> {
  // Nothing that has failed in the case is offered.
  claim every offer in result { not has_failed(past, offer.listing.id) }

  // Everything else is, unless it's been retired.
  claim every candidate in candidates {
    candidate.listing.is_retired or has_failed(past, candidate.listing.id) or result.has(candidate)
  }

  usable = candidates.filter(it => is_usable(it.listing, past))
  usable.sorted_by(it => (it.caution is not none, -it.tally.promise()))
}

// `theirs` is every case of the same farmer, including this one.
fn weigh(listing: Listing, findings: Findings, case: Case, theirs: [Case]) -> Suggestion {
  Score { tally, barriers, .. } = take findings.score()
  Suggestion { listing, tally, barriers, caution: caution_for(listing.id, case, theirs) }
}

fn caution_for(id: Str, case: Case, theirs: [Case]) -> Caution? {
  if theirs.any(other => has_failed(other.attempts, id)) { return :failed_in_another_case }
  latest = try case.attempts.last_where(attempt => attempt.advice.recommendation_id == id)
  if latest.outcome is :not_tried(barrier) { :could_not_try(barrier) } else { none }
}
