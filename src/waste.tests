fn fraction(text: Str) -> Waste { Waste.read(text) else panic("that's a fraction") }

test "a product that comes out even isn't rounded up" {
  // In floating point, 100 * (1 + 7/50) is 114.00000000000001, and 50 * (1 + 1/10) is over 55.
  expect quantity_needed(100, fraction("7/50"), :piece) == 114
  expect quantity_needed(50, fraction("1/10"), :m2) == 55
  expect quantity_needed(3, fraction("1/3"), :m) == 4
}

test "pieces are rounded up to a whole one, and areas and lengths to four places" {
  expect quantity_needed(10, fraction("1/3"), :piece) == 14
  expect quantity_needed(10, fraction("1/3"), each(:m, :m2)) == 13.3334
  expect quantity_needed(2.5, fraction("0"), :piece) == 3
  expect quantity_needed(1, fraction("1/1000000000"), :m) == 1.0001
}

test "the smallest and largest quantities" {
  expect quantity_needed(0, fraction("1000000000/1"), each(Unit.all)) == 0
  expect quantity_needed(50_000_000, fraction("1/1"), each(Unit.all)) == 100_000_000
  expect quantity_needed(100_000_000, fraction(each("1/1000000000", "1000000000/1")), :m) is none
}

test "only a fraction is a waste factor" {
  text = each("", "7", "0.14", "14%", "7/", "/50", "7/0", "-7/50", "7/-50", "7/5/2", "1/1000000001")
  expect Waste.read(text) is none
}

test "a waste factor reads back as it was written" (waste: Waste) {
  expect Waste.read("{waste}") == waste
}
