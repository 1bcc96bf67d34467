// Searching for farmers, villages, crops, problems and advice. A search sees only the `names.key`
// of each name and of what was typed, so it can't tell two spellings of one name apart.
import text_search
import ./names
import ./topics

// Gives the rows that have each typed word as part of one of their names, whatever the accents.
pub fn matching<T: Owned>(
  take rows: List<T>,
  typed: Str,
  names_of: fn(T) -> List<Text>,
) -> List<T> {
  words = Set.of(as_searched(typed).words().list().map(word => Text(word)))
  if words.is_empty() { return rows }

  // Keys are slow to work out, and many rows share a village or a problem.
  var known = Map<Text, Text>()
  rows.retain(row => {
    var text = ""
    for name in names_of(row) {
      if not known.has(name) { known[name] = as_searched(name) }
      text.add("{known[name]} ")
    }

    words.all(word => text.contains(word))
  })

  rows
}

fn as_searched(name: Str) -> Text {
  topics.without_stray_spaces(text_search.fold(names.key(name)))
}
