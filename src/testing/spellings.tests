// Ways to type or paste one name, which the book has to count as the same.
import unicode

pub table Word | text: Str {
  leaf         | "leaf"
  rust         | "rust"
  leafrust     | "leafrust"
  cafe         | "caf\u{e9}"
  bengali      | "গো\u{9dc}া"
  tamil        | "க\u{bca}டி"
  korean       | "\u{bcbc}"
  german       | "rußtau"
}

table Gap     | text: Str {
  space       | " "
  two_spaces  | "  "
  tab         | "\t"
  no_break    | "\u{a0}"
  hidden_mark | " \u{200e} "
}

pub type Style = plain | capitals | split_accents | zero_width_space | soft_hyphen | padded

pub data Spelling { gap: Gap, style: Style }

pub fn Spelling.of(self, words: [Word]) -> Text {
  plain = words.map(word => Text(word.text)).join(@gap.text)
  match @style {
    :plain => plain
    :capitals => unicode.upper(plain)
    :split_accents => unicode.nfd(plain)
    :zero_width_space => "{plain}\u{200b}"
    :soft_hyphen => plain.replace("a", "a\u{ad}")
    :padded => "{@gap.text}{plain}{@gap.text}"
  }
}

// Has each style once, and every gap.
pub fn spellings() -> List<Spelling> {
  Style.all.map(style => Spelling { gap: Gap.all[Int(style) % Gap.all.size], style })
}
