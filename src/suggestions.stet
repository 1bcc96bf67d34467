// What to advise next in a case.
import server/backend { User }
import ../share/barriers { Barrier }
import ../share/names
import ../share/periods { Period }
import ./access
import ./figures { Figure, counted, counted_within, is_of_outcomes, shown_by }
import ./model/attempts { Attempt, has_failed }
import ./model/casework { Case }
import ./model/tallies { BarrierCount, Tally }
import ./ranking { chance, goes_before, is_doubtful, may_offer }
import ./recommendations { Listing, listings_for }
import ./scores { Findings, Score, findings_for }
import ./state { State }
import ./villages { Villages }

// A reason to think twice about some advice for this farmer.
pub type Caution = could_not_try(Barrier) | failed_in_another_case

// What came of some advice in the farmer's own village.
pub data LocalRecord { tally: Tally, barriers: List<BarrierCount> }

pub data Suggestion {
  listing: Listing,
  tally: Tally,
  barriers: List<BarrierCount>,
  local: LocalRecord?,
  caution: Caution?,
}

// `ruled_out` has the title of each piece of advice that has failed in the case.
pub data Suggestions {
  offered: List<Suggestion> = [],
  ruled_out: List<Text> = [],
  village: Text = "",
}

// Offers the most promising advice first, and any that has a caution last.
export query for_case(_user: User, db: State, id: Text) -> Suggestions {
  // Rule 5. The farmer hears a title and not an id, so neither may be that of advice that has
  // failed here.
  claim if succeeds and db.cases.row(id) is some(saved) {
    every offer in result.offered {
      every attempt in saved.attempts {
        if attempt.outcome is :failed(_) {
          offer.listing.id != attempt.advice.recommendation_id
            and names.key(offer.listing.guidance.title) != names.key(attempt.advice.guidance.title)
        }
      }
    }
  }

  // Each has the same figures as on Results.
  claim if succeeds {
    every offer in result.offered {
      every figure: Figure {
        not is_of_outcomes(figure)
          or shown_by(offer.tally, offer.barriers, figure) == counted(db, offer.listing.id, figure)
      }
    }
  }

  claim if succeeds and db.cases.row(id) is some(saved) {
    every offer in result.offered { has_true_local_record(db, saved, offer) }
  }

  // Offering nothing would keep the first claim too, so this says just what's offered.
  claim if db.cases.row(id) is some(saved)
      and saved.stage is :needs_advice
      and saved.closure is none {
    succeeds and every advice_id: Text {
      result.offered.any(offer => offer.listing.id == advice_id) == may_offer(db, saved, advice_id)
    }
  }

  // The order depends on successes, failures and this farmer's past, and on nothing else.
  claim if succeeds and db.cases.row(id) is some(saved) {
    every j in 0..result.offered.size {
      every i in 0..j {
        goes_before(db, saved, result.offered[i].listing.id, result.offered[j].listing.id)
      }
    }
  }

  case = access.case(db, id)
  if case.stage is not :needs_advice or case.closure is not none { return Suggestions {} }

  known = Villages(db)
  offered = shortlist(candidates_for(db, known, case), case.attempts)
  prove every offer in offered { is_weighed_truly(db, case, offer) }
  prove every j in 0..offered.size {
    every i in 0..j {
      goes_before(db, case, offered[i].listing.id, offered[j].listing.id)
    }
  } by {
    follows_the_ranking(db, case, offered[i], offered[j])
  }

  failures = case.attempts.filter(attempt => attempt.outcome is :failed(_))
  Suggestions {
    offered,
    ruled_out: failures.map(attempt => Text(attempt.advice.guidance.title)),
    village: known.spellings[known.key_for(db, case.farmer_id)],
  }
}

pub fn has_any(db: State, case: Case) -> Bool {
  listings_for(db, case.problem_id).any(listing => is_usable(listing, case.attempts))
}

fn is_usable(listing: Listing, past: [Attempt]) -> Bool {
  not listing.is_retired and not is_ruled_out(listing, past)
}

fn is_ruled_out(listing: Listing, past: [Attempt]) -> Bool {
  has_failed(past, listing.id, listing.guidance.title)
}

fn shortlist(candidates: [Suggestion], past: [Attempt]) -> List<Suggestion> {
  // Nothing that has failed in the case is offered.
  claim every offer in result { not is_ruled_out(offer.listing, past) }

  // Everything else is, unless it's been retired.
  claim every candidate in candidates {
    candidate.listing.is_retired or is_ruled_out(candidate.listing, past) or result.has(candidate)
  }

  claim every offer in result { candidates.has(offer) and not offer.listing.is_retired }
  claim every j in 0..result.size {
    every i in 0..j { is_in_order(result[i], result[j]) }
  }

  usable = candidates.filter(it => is_usable(it.listing, past))
  usable.sorted_by(it => (it.caution is not none, -it.tally.promise(), it.listing.id[..]))
}

// Gives all of the problem's advice, with its record.
fn candidates_for(db: State, known: Villages, case: Case) -> List<Suggestion> {
  claim every candidate in result { is_weighed_truly(db, case, candidate) }
  claim every id: Text {
    if db.recommendations.row(id)?.problem_id == case.problem_id {
      result.any(it => it.listing.id == id)
    }
  }

  found = findings_for(db, known, case.problem_id, Period {})
  village = known.key_for(db, case.farmer_id)
  listings_for(db, case.problem_id)
    .map(listing => weigh(db, case, village, listing, found[listing.id]))
}

fn weigh(db: State, case: Case, village: Text, listing: Listing, findings: Findings) -> Suggestion {
  proved require db.farmers.row(case.farmer_id) is some(farmer)
    and village == names.key(farmer.village)
  proved require every figure: Figure {
    every asked: Text? {
      findings.figure_at(figure, asked) == counted_within(db, listing.id, figure, Period {}, asked)
    }
  }

  claim has_true_local_record(db, case, result)
  claim every figure: Figure {
    not is_of_outcomes(figure)
      or shown_by(result.tally, result.barriers, figure) == counted(db, listing.id, figure)
  }

  Score { tally, barriers, .. } = take findings.score()
  local = local_record(findings, village)
  Suggestion { listing, tally, barriers, local, caution: caution_for(db, case, listing) }
}

fn local_record(findings: Findings, village: Text) -> LocalRecord? {
  claim (result is none)
    == (village == ""
      or findings.figure_at(:helped, village)
          + findings.figure_at(:failed, village)
          + findings.figure_at(:untried, village)
        == 0)
  claim if result is some(local) {
    every figure: Figure {
      not is_of_outcomes(figure)
        or shown_by(local.tally, local.barriers, figure) == findings.figure_at(figure, village)
    }
  }

  if village == "" { return none }
  Score { tally, barriers, .. } = take findings.in_village(village).score()
  if tally == Tally {} { none } else { LocalRecord { tally, barriers } }
}

fn caution_for(db: State, case: Case, listing: Listing) -> Caution? {
  claim if db.recommendations.row(listing.id)?.guidance == listing.guidance {
    (result is not none) == is_doubtful(db, case, listing.id)
  }

  theirs = db.cases.all_with_key(it => it.farmer, case.farmer_id).values()
  if theirs.any(it => it.problem_id == case.problem_id and is_ruled_out(listing, it.attempts)) {
    return :failed_in_another_case
  }

  latest =
    try case.attempts.last_where(it => it.advice.is_same_as(listing.id, listing.guidance.title))
  if latest.outcome is :not_tried(barrier) { :could_not_try(barrier) } else { none }
}

// ## For the claims

spec fn is_weighed_truly(db: State, case: Case, offer: Suggestion) -> Bool {
  id = offer.listing.id
  db.recommendations.row(id) is some(listed)
    and listed.problem_id == case.problem_id
    and listed.guidance == offer.listing.guidance
    and listed.is_retired == offer.listing.is_retired
    and (offer.caution is not none) == is_doubtful(db, case, id)
    and has_true_local_record(db, case, offer)
    and every figure: Figure {
      not is_of_outcomes(figure)
        or shown_by(offer.tally, offer.barriers, figure) == counted(db, id, figure)
    }
}

// It's left out just when the farmer has no village, or the advice has no outcome there.
spec fn has_true_local_record(db: State, case: Case, offer: Suggestion) -> Bool {
  farmer = db.farmers.row(case.farmer_id) else return false
  (id, village) = (offer.listing.id, names.key(farmer.village))
  outcome_count = counted_within(db, id, :helped, Period {}, village)
    + counted_within(db, id, :failed, Period {}, village)
    + counted_within(db, id, :untried, Period {}, village)
  local = offer.local else return village == "" or outcome_count == 0
  village != "" and outcome_count > 0 and every figure: Figure {
    not is_of_outcomes(figure)
      or shown_by(local.tally, local.barriers, figure)
        == counted_within(db, id, figure, Period {}, village)
  }
}

spec fn is_in_order(first: Suggestion, second: Suggestion) -> Bool {
  if (first.caution is none) != (second.caution is none) { return first.caution is none }
  first.tally.promise() > second.tally.promise()
    or (first.tally.promise() == second.tally.promise() and first.listing.id <= second.listing.id)
}

proof fn follows_the_ranking(db: State, case: Case, first: Suggestion, second: Suggestion) {
  require is_weighed_truly(db, case, first), is_weighed_truly(db, case, second)
  require is_in_order(first, second)
  claim goes_before(db, case, first.listing.id, second.listing.id)

  prove identical(first.tally.promise(), chance(db, first.listing.id))
  prove identical(second.tally.promise(), chance(db, second.listing.id))
}
