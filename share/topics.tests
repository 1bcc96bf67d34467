test is_label_of {
  "maize:  ARMYWORM", "Maize", "Armyworm"         => true
  "Maize : Armyworm", "Maize", "Armyworm"         => true
  "Maize: Armyworm", "Maize \u{200b}", "Armyworm" => true
  "Maize:Armyworm", "Maize", "Armyworm"           => false
  "Maizes: Armyworm", "Maize", "Armyworm"         => false
  "Maize: Army", "Maize", "Armyworm"              => false
  ": Armyworm", "Maize", "Armyworm"               => false
  "Beans: Rust: early", "Beans", "Rust : early"   => false
  "Beans: dry: Rust", "Beans: dry", "Rust"        => true
}

test "any problem is named by its own label" (crop: Text, problem: Text) {
  expect is_label_of(label(crop, problem), crop, problem)
}
