test "every ballot may be used, but no more" {
  expect allow([60, 40], 100, 1)
  expect allow([60, 30], 100, 1)
  expect not allow([60, 41], 100, 1)
  expect excess([60, 41], 100, 1) == 1
}

test "with two seats, a ballot holds two votes" {
  expect allow([90, 70, 40], 100, 2)
  expect excess([90, 70, 45], 100, 2) == 5
}

test "no candidate can have more votes than there are ballots" {
  expect not allow([101, 10, 10], 100, 2)
  expect excess([104, 103, 0, 0], 100, 3) == 7
}

test "a precinct where nobody voted allows only zeros" {
  expect allow([0, 0], 0, 1)
  expect not allow([0, 1], 0, 1)
}
