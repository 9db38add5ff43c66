import ./measure { Quantity }
import ./samples { line }

fn screws(quantity: Quantity, waste: Str) -> Line { line("Screws", :piece, quantity, waste) }

test "a product that comes out even isn't rounded up" {
  // In floating point, 100 * (1 + 7/50) is 114.00000000000001, and 50 * (1 + 1/10) is over 55.
  expect quantity_needed([screws(100, "7/50")], :piece) == 114
  expect quantity_needed([screws(50, "1/10")], :m2) == 55
  expect quantity_needed([screws(3, "1/3")], :m) == 4
}

test "pieces are rounded up to a whole one, and areas and lengths to four places" {
  expect quantity_needed([screws(10, "1/3")], :piece) == 14
  expect quantity_needed([screws(10, "1/3")], each(:m, :m2)) == 13.3334
  expect quantity_needed([screws(2.5, "0")], :piece) == 3
  expect quantity_needed([screws(1, "1/1000000000")], :m) == 1.0001
}

test "the smallest and largest quantities" {
  expect quantity_needed([screws(0, "1000000000/1")], each(Unit.all)) == 0
  expect quantity_needed([screws(50_000_000, "1/1")], each(Unit.all)) == 100_000_000
  expect not sum_of([screws(50_000_000, "1/1")]).is_too_large_to_save()
  expect sum_of([screws(100_000_000, each("1/1000000000", "1000000000/1"))]).is_too_large_to_save()
  expect quantity_needed(List.filled(1_000, screws(100_000_000, "0")), :m) == 100_000_000_000
  expect quantity_needed([screws(100_000_000, "1000000000/1")], :m) is none
}

test "lines are added up before they're rounded" {
  expect quantity_needed(List.filled(3, screws(25, "1/3")), :piece) == 100
  expect quantity_needed([screws(10, "1/10"), screws(12, "3/20")], :m2) == 24.8
  expect quantity_needed([screws(60_000_000, "0"), screws(40_000_000, "0")], :m) == 100_000_000
  expect sum_of([screws(60_000_000, "0"), screws(40_000_000, "1/1000000000")])
    .is_too_large_to_save()
}

test "1,000 lines with unlike denominators add up exactly" {
  below = List.filled_by(500, at => 1_000_000_000 - at)
  var lines = below.map(d => screws(1, "1/{d}")) + below.map(d => screws(1, "{d - 1}/{d}"))
  expect quantity_needed(lines, each(Unit.all)) == 1_500

  // This is more by just 1 part in 10^18.
  lines[0] = screws(1, "1/999999999")
  expect quantity_needed(lines, :piece) == 1_501 and quantity_needed(lines, :m) == 1_500.0001
}
