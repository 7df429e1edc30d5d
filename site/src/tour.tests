import ./samples { expect_fair }

test "every town of the tour is fair" {
  expect tour.size == 12
  for puzzle in tour { expect_fair(puzzle) }
}
