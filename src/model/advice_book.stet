// The advice book: the problems that farmers ring about, and the standard advice for each.
import server/store
import ../../share/names

// A form shows the message that follows each `where`.
pub type Crop = Text
  where not it.is_blank() and it.char_count() <= 40, "Enter a crop of up to 40 characters."

pub type ProblemName = Text
  where not it.is_blank() and it.char_count() <= 80, "Name the problem in up to 80 characters."

pub data Problem { crop: Crop, name: ProblemName }

pub fn Problem.identity(self) -> (Text, Text) { (names.key(@crop), names.key(@name)) }

// `State.rules` refuses a second row with the same identity, here and for a recommendation. A
// unique index would stop the server from starting on twins that an earlier release let in.
pub data ProblemIndexes { identity: store.Index<(Text, Text)> }

pub ProblemIndexes is store.Indexes<Text, Problem> {
  fn add_keys(edit self, _id: Text, problem: Problem) { @identity.add(problem.identity()) }
}

pub type Title = Text
  where not it.is_blank() and it.char_count() <= 100, "Sum the advice up in up to 100 characters."

pub type Instructions = Text
  where it.char_count() <= 2_000, "Keep the instructions to 2,000 characters."

pub type WaitDays = Int where 1 <= it <= 365, "Enter a number of days from 1 to 365."

// What a farmer is told. `wait_days` is how long it needs to show a result, once they've acted.
pub data Guidance { title: Title, instructions: Instructions, wait_days: WaitDays }

// A retired recommendation is no longer suggested, but its results stay.
pub data Recommendation { problem_id: Text, guidance: Guidance, is_retired: Bool = false }

pub fn Recommendation.identity(self) -> (Text, Text) { (@problem_id, names.key(@guidance.title)) }

pub data RecommendationIndexes { problem: store.Index<Text>, identity: store.Index<(Text, Text)> }

pub RecommendationIndexes is store.Indexes<Text, Recommendation> {
  fn add_keys(edit self, _id: Text, recommendation: Recommendation) {
    @problem.add(recommendation.problem_id)
    @identity.add(recommendation.identity())
  }
}
