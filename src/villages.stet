// A village is only what's written in its farmers' details. It's known by the `names.key` of that,
// which is "" for no village.
import text_search
import ../share/names
import ./state { State }

// Keys are slow to work out, so a request does that once for each way that a village is written.
pub type Villages {
  keys: Map<Text, Text>,

  // By key, in order of name. No village is spelled "", and comes last.
  pub readonly spellings: Map<Text, Text>,
}
  claim every written, key in @keys { key == names.key(written) }

// Farmers' ids sort as they were added, so each village is spelled as the earliest has it.
pub fn Villages.new(db: State) -> Villages {
  var keys = Map<Text, Text>(), found = Map<Text, Text>()
  for row in db.farmers.all() {
    written = row.value().village
    if keys.has(written) { continue }
    key = names.key(written)
    if not found.has(key) {
      found[key] = if key == "" { "" } else { written }
    }

    keys[written] = key
  }

  in_order = found.keys().map(key => (key == "", text_search.fold(key), key)).sorted()
  Villages { keys, spellings: Map.of(in_order, ((_, _, key)) => (key, found[key])) }
}

pub fn Villages.key_for(self, db: State, farmer_id: Str) -> Text {
  claim db.farmers.row(farmer_id) is some(saved) and result == names.key(saved.village)

  farmer = db.farmers.get(farmer_id) else panic("a case's farmer exists")
  @keys[farmer.village]
}
