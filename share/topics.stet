// A problem's whole name, such as "Maize: Armyworm". Its crop is kept as it was typed, so there may
// be a space before the colon.
import ./names

pub fn label(crop: Str, problem: Str) -> Text { "{crop}: {problem}" }

// Whether `typed` is that label. Its crop and the rest are each compared as a name of their own.
pub fn is_label_of(typed: Str, crop: Str, problem: Str) -> Bool {
  key = names.key(typed)
  rest = key.strip_prefix(names.key(crop)) else return false
  names.key(rest) == names.key(label("", problem))
}

// A search can't tell where a crop ends, so it drops the space before every colon.
pub fn without_stray_spaces(text: Str) -> Text { text.replace(" :", ":") }
