// What an adviser can narrow Results to.
import ../share/periods { Period }
import ./model/names

// This is as it's written in a page's address, so "" is something that wasn't chosen. Any text
// could be a village's name, so choosing the farmers who have none takes a field of its own.
pub data Choice {
  first: Text = "",
  last: Text = "",
  crop: Text = "",
  village: Text = "",
  no_village: Bool = false,
}

pub fn Choice.period(self) -> Period { Period.read(@first, @last) }

pub fn Choice.crop_key(self) -> Text? {
  if @crop == "" { none } else { names.key(@crop) }
}

// The key of no village is "".
pub fn Choice.village_key(self) -> Text? {
  if @no_village { return "" }
  if @village == "" { none } else { names.key(@village) }
}
