test "prices are put in order, and repeats are dropped" {
  expect Ladder([30, -10, 20, 30], 1).prices == [-10, 20, 30]
}

test "a step is counted in levels, however far apart their prices are" {
  ladder = Ladder([1, 2, 5, 100, 1000, 1001], 2)
  expect ladder.step_toward(0, 5) == 2
  expect ladder.step_toward(5, 0) == 3
  expect ladder.step_toward(2, 3) == 3
  expect ladder.step_toward(2, 2) == 2
}
