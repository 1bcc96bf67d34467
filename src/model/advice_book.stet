// The advice book: the problems that farmers ring about, and the standard advice for each.
import unicode
import server/store

// A form shows the message that follows each `where`.
pub type Crop = Text
  where not it.is_blank() and it.char_count() <= 40, "Enter a crop of up to 40 characters."

pub type ProblemName = Text
  where not it.is_blank() and it.char_count() <= 80, "Name the problem in up to 80 characters."

pub data Problem { crop: Crop, name: ProblemName }

// Two problems are the same if they differ only in capitals, or in the spaces around them.
pub fn Problem.identity(self) -> (Text, Text) { (unicode.name_key(@crop), unicode.name_key(@name)) }

pub data ProblemIndexes { identity: store.Index<(Text, Text)> }

pub ProblemIndexes is store.Indexes<Text, Problem> {
  fn add_keys(edit self, _id: Text, problem: Problem) { @identity.add_unique(problem.identity()) }
}
