// A village is only what's written in its farmers' details. It's known by the `names.key` of that,
// which is "" for no village.
import text_search
import ./model/names
import ./state { State }

pub fn key_for(db: State, farmer_id: Str) -> Text {
  farmer = db.farmers.get(farmer_id) else panic("a case's farmer exists")
  names.key(farmer.village)
}

// Gives each village's name by its key, in order of name. Farmers' ids sort as they were added, so
// it's spelled as the earliest has it. No village is spelled "", and comes last.
pub fn spellings(db: State) -> Map<Text, Text> {
  var found = Map<Text, Text>()
  for row in db.farmers.all() {
    village = row.value().village
    key = names.key(village)
    if not found.has(key) {
      found[key] = if key == "" { "" } else { village }
    }
  }

  in_order = found.keys().sorted_by(key => (key == "", text_search.fold(key), copy key))
  Map.of(in_order, key => (key, found[key]))
}
