test "the (0) after a country's code isn't dialed" {
  expect "{dial_link("+254 (0) 712 345 678")}" == "tel:+254712345678"
}
