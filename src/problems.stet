// The list of problems. Any adviser can add one, since a farmer may ring about something new.
import calls { Edit }
import server/backend { Staff, Tx, User }
import ./access
import ./model/advice_book { Crop, Problem, ProblemName }
import ./state { State }

// A problem, as the page sees it.
pub data Topic { crop: Crop, name: ProblemName }

pub fn Topic.new(problem: Problem) -> Topic { Topic { crop: problem.crop, name: problem.name } }

pub data ListedProblem { key id: Text, topic: Topic }

// Gives them in order of crop, and then of name.
export query list(_user: User, db: State) -> List<ListedProblem> {
  in_order = db.problems.all_by(it => it.identity)
  in_order.map(row => ListedProblem { id: row.key(), topic: Topic(row.value()) })
}

export mutation add(_user: User, edit db: State, edit tx: Tx, topic: Topic) -> Text {
  (id, problem) = (tx.new_id(), Problem { crop: topic.crop, name: topic.name })
  check_is_unlisted(db, problem)
  db.problems.insert(id, problem)
  id
}

export mutation rename(_: Staff, edit db: State, id: Text, change: Edit<Topic>) -> Topic {
  saved = access.problem(db, id)
  topic = change.over(Topic(saved))
  problem = Problem { crop: topic.crop, name: topic.name }
  if problem.identity() != saved.identity() { check_is_unlisted(db, problem) }
  db.problems.put(id, problem)
  topic
}

fn check_is_unlisted(db: State, problem: Problem) {
  if db.problems.count_by(it => it.identity, problem.identity()) > 0 {
    fail calls.invalid("That problem is already listed.", field: "name")
  }
}
