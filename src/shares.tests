fn split_by(cost: Cost, weights: [Int]) -> List<Cost> {
  split(cost, weights.map(weight => Integer.from_int(weight)))
}

test "the cents left over go to the shares that lost most, and to the earlier in a tie" {
  expect split_by(85, [110, 138]) == [37.70, 47.30]
  expect split_by(4, [1, 1, 1]) == [1.34, 1.33, 1.33]
  expect split_by(0.02, [0, 1, 1, 1]) == [0, 0.01, 0.01, 0]
  expect split_by(0.05, [7, 3]) == [0.04, 0.01] and split_by(0.05, [3, 7]) == [0.02, 0.03]
}

test "no cost, and the largest" {
  expect split_by(0, [0, 0]) == [0, 0] and split_by(0, [1, 2]) == [0, 0]
  expect split_by(9_999_999_999_999.99, [0, Int.max_value()]) == [0, 9_999_999_999_999.99]
}

test "a difference in a weight's last digit decides a cent" {
  huge = Integer.from_int(10).pow(9_000)
  expect split(0.01, [huge, huge.add_int(1), huge]) == [0, 0.01, 0]
}

test "small weights get the shares that std gives them" (cost: Cost, drawn: List<u8>) {
  weights = drawn.map(weight => Int(weight)) + [1]
  expected = Money.units(cost.units).split_by_weights(weights) else panic("one weight is positive")
  expect split_by(cost, weights).map(share => share.units) == expected.map(share => share.units)
}
