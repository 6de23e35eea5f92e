// Monday's roast, of which Tuesday wants 2, Thursday 3 and Friday 1.
fn roast(spare: Portions, keeps: KeepingDays = 4) -> Pot {
  Pot { spare, keeps, wanted: [2, 0, 3, 1, 0, 0, 0] }
}

// What Tuesday, Thursday and Friday get, and what's left.
fn shares(pot: Pot) -> [Int; 4] {
  [pot.served_at(1), pot.served_at(3), pot.served_at(4), pot.unclaimed()]
}

test "as a cook makes less, the latest dinner loses its portions first" {
  expect shares(roast(8)) == [2, 3, 1, 2]
  expect shares(roast(6)) == [2, 3, 1, 0]
  expect shares(roast(5)) == [2, 3, 0, 0]
  expect shares(roast(3)) == [2, 1, 0, 0]
  expect shares(roast(1)) == [1, 0, 0, 0]
  expect shares(roast(0)) == [0, 0, 0, 0]
}

test "portions are good on their last keeping day, and not after it" {
  expect shares(roast(8, keeps: 3)) == [2, 3, 0, 3]
  expect shares(roast(8, keeps: 2)) == [2, 0, 0, 6]
}

test "a claim can grow by what's unclaimed, while the portions are good" {
  expect [-1, 0, 1, 2, 4, 5].map(age => roast(8).claim_limit(age)) == [0, 0, 4, 2, 3, 0]
  expect roast(8, keeps: 2).claim_limit(3) == 3
}
