// A village is only what's written in its farmers' details. It's known by the `names.key` of that,
// which is "" for no village.
import ./model/names
import ./state { State }

pub fn key_for(db: State, farmer_id: Str) -> Text {
  farmer = db.farmers.get(farmer_id) else panic("a case's farmer exists")
  names.key(farmer.village)
}
