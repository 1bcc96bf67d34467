// What an adviser can narrow Results to.
import server/backend { User }
import server/http
import ../share/names
import ../share/periods { Period }
import ./figures
import ./state { State }
import ./villages { Villages }

// This is as it's written in a page's address, so "" is something that wasn't chosen. Any text
// could be a village's name, so choosing the farmers who have none takes a field of its own.
pub data Choice {
  first: Text = "",
  last: Text = "",
  crop: Text = "",
  village: Text = "",
  no_village: Bool = false,
}

pub Choice is http.Query

pub fn Choice.period(self) -> Period {
  claim if succeeds { result == figures.days_in(self) }

  Period.read(@first, @last)
}

pub fn Choice.crop_key(self) -> Text? {
  if @crop == "" { none } else { names.key(@crop) }
}

// The key of no village is "".
pub fn Choice.village_key(self) -> Text? {
  claim result == figures.village_in(self)

  if @no_village { return "" }
  if @village == "" { none } else { names.key(@village) }
}

// Each list is in order of name, and no village is "". `chosen` is the choice that was asked about,
// with its crop and village spelled as they are in those lists, if they're there.
pub data Offered { crops: List<Text>, villages: List<Text>, chosen: Choice }

export query offered(_user: User, db: State, choice: Choice) -> Offered {
  (crops, spellings) = (crop_spellings(db), Villages(db).spellings)
  var chosen = copy choice
  if choice.crop_key() is some(key) { chosen.crop = crops.get(key) else choice.crop }
  if choice.village_key() is some(key) {
    chosen.no_village = key == ""
    chosen.village = if key == "" { "" } else { spellings.get(key) else choice.village }
  }

  Offered { crops: crops.values(), villages: spellings.values(), chosen }
}

// Gives each crop by its key, in order, as its earliest problem has it.
fn crop_spellings(db: State) -> Map<Text, Text> {
  groups = db.problems.all().values().group_by(problem => names.key(problem.crop))
  Map.of(groups.keys().sorted(), key => (key, Text(groups[key][0].crop)))
}
