import ./samples { hamlet }
import ./tour { tour }

test "a gutter can't start or end on a chimney, but may pass over or under it" {
  var plan = Plan(hamlet())
  expect plan.hang(Gutter(5, 3, :right)) == :chimney
  expect plan.hang(Gutter(6, 5, :left)) == :chimney
  expect plan.hang(Gutter(6, 3, :left)) is none
  expect plan.hang(Gutter(5, 6, :right)) is none
  expect plan.gutters.size == 2
}

test "Kiln Hill's tall chimney is in the way for its whole height" {
  var plan = Plan(tour[4].town)
  for row in 3..=5 {
    expect plan.hang(Gutter(3, row - 1, :right)) == :chimney
    expect plan.hang(Gutter(4, row, :right)) == :chimney
  }
}

test "a gutter may end at a roof or a drain, but not go on from one" {
  var plan = Plan(hamlet())
  expect plan.hang(Gutter(2, 5, :right)) is none
  expect plan.hang(Gutter(5, 5, :right)) is none
  expect plan.hang(Gutter(3, 6, :left)) == :end_of_the_line
  expect plan.hang(Gutter(6, 6, :down)) == :end_of_the_line
  expect plan.hang(Gutter(2, 6, :right)) == :wall
  expect plan.hang(Gutter(3, 7, :right)) == :wall
}

test "a fork has two arms, and a junction may have three" {
  var plan = Plan.from(hamlet(), [Gutter(4, 0, :left), Gutter(4, 0, :right)])
  expect plan.hang(Gutter(4, 0, :down)) == :crowded_fork
  expect plan.hang(Gutter(2, 0, :right)) is none
  expect plan.hang(Gutter(3, 0, :down)) is none
}

test "gutter runs out, and a length that's taken down can be used again" {
  var plan = Plan.from(hamlet(gutter_limit: 1), [Gutter(4, 0, :left)])
  expect plan.hang(Gutter(4, 0, :left)) is none
  expect plan.hang(Gutter(2, 0, :down)) == :out_of_gutter
  plan.take_down(Gutter(4, 0, :left))
  expect plan.spare_lengths() == 1
  expect plan.hang(Gutter(2, 0, :down)) is none
}
