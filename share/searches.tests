import unicode

fn finds(typed: Str, name: Str) -> Bool {
  not matching([Text(name)], typed, it => [copy it]).is_empty()
}

test finds {
  "", "Rose"                 => true
  "\u{200b}", "Rose"         => true
  "auma  OS", "Rose Auma"    => true
  "roseauma", "Rose Auma"    => false
  "rose otieno", "Rose Auma" => false
  "murang'a", "Mũrang’a"     => true
  "mũrang", "Murang'a"       => true
  "রিয", "রি\u{9df}া"        => true
  "রিয\u{9bc}া", "রিযা"      => false
}

test "any name and another spelling of it find each other" (letters: List<Char>) {
  name = letters.map(letter => "{letter}").join("")
  hidden = letters.map(letter => "{letter}\u{200b}").join("")
  for other in [
    unicode.nfd(name),
    unicode.nfc(name),
    unicode.upper(name),
    " {name}\u{a0}",
    hidden,
  ] {
    if names.key(other) == names.key(name) { expect finds(name, other) and finds(other, name) }
  }
}
