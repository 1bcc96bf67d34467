// The standard recommendations, which every adviser reads and only seniors write.
import calls { Edit }
import server/backend { Staff, Tx, User }
import ./access
import ./model/advice_book { Guidance, Recommendation }
import ./problems { Topic }
import ./state { State }

pub data Listing { key id: Text, guidance: Guidance, is_retired: Bool }

pub fn Listing.new(id: Str, saved: Recommendation) -> Listing {
  Listing { id, guidance: saved.guidance, is_retired: saved.is_retired }
}

// A problem, and its recommendations in the order that they were written.
pub data Chapter { key problem_id: Text, topic: Topic, listings: List<Listing> }

export query book(_user: User, db: State) -> List<Chapter> {
  db.problems.all_by(it => it.identity).map(row => Chapter {
    problem_id: row.key(),
    topic: Topic(row.value()),
    listings: listings_for(db, row.key()),
  })
}

pub fn listings_for(db: State, problem_id: Str) -> List<Listing> {
  claim every listing in result {
    db.recommendations.row(listing.id) is some(saved)
      and saved.problem_id == problem_id
      and saved.guidance == listing.guidance
      and saved.is_retired == listing.is_retired
  }

  claim every id: Text {
    if db.recommendations.row(id)?.problem_id == problem_id { result.any(it => it.id == id) }
  }

  db.recommendations
    .all_with_key(it => it.problem, problem_id)
    .map(row => Listing(row.key(), row.value()))
}

export mutation add(
  _: Staff,
  edit db: State,
  edit tx: Tx,
  problem_id: Text,
  guidance: Guidance,
) -> Text {
  _ = access.problem(db, problem_id)
  (id, recommendation) = (tx.new_id(), Recommendation { problem_id, guidance })
  check_is_unlisted(db, recommendation)
  db.recommendations.insert(id, recommendation)
  id
}

export mutation reword(_: Staff, edit db: State, id: Text, change: Edit<Guidance>) -> Guidance {
  saved = access.recommendation(db, id)
  guidance = change.over(saved.guidance)
  reworded = Recommendation { ..saved, guidance }
  if reworded.identity() != saved.identity() { check_is_unlisted(db, reworded) }
  db.recommendations.put(id, reworded)
  guidance
}

export mutation set_retired(_: Staff, edit db: State, id: Text, is_retired: Bool) {
  db.recommendations.put(id, Recommendation { ..access.recommendation(db, id), is_retired })
}

// A second copy of some advice would split its results, and bring it back in cases where it failed.
fn check_is_unlisted(db: State, recommendation: Recommendation) {
  if db.recommendations.count_by(it => it.identity, recommendation.identity()) > 0 {
    fail calls.invalid("That advice is already listed for this problem.", field: "title")
  }
}
