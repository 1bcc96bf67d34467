// Comparing the names of advice, problems and farmers, which are kept as they were typed.
import unicode

// Names have the same key if they differ only in capitals, in the size of their gaps, or in
// characters that can't be seen, as text that's pasted often does.
pub fn key(name: Str) -> Text {
  var visible = ""
  for character in name.chars {
    if not unicode.is_default_ignorable(character) { visible.push_char(character) }
  }

  unicode.name_key(unicode.words(visible).join(" "))
}
