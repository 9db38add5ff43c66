test "only a fraction is a waste factor" {
  text = each("", "7", "0.14", "14%", "7/", "/50", "7/0", "-7/50", "7/-50", "7/5/2", "1/1000000001")
  expect Waste.read(text) is none
}

test "a waste factor reads back as it was written" (waste: Waste) {
  expect Waste.read("{waste}") == waste
}
