test "a search that runs out of tries gives up, and doesn't settle for a dearer mix" {
  packs = [Pack { size: 50, price: 100 }, Pack { size: 30, price: 63 }]
  expect count_extras(packs, 60, most_tries: 2) == [0, 2]
  expect count_extras(packs, 60, most_tries: 1) fails GaveUp {}
}
