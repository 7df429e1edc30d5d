import ./drafting { drafted, ember_lane, orange_gutters }
import ./grid { Peg, all_pegs }
import ./samples { hamlet, scattered_gutters }

fn useful_in_ember_lane(gutters: [Gutter]) -> List<Gutter> {
  useful_gutters(ember_lane().with_gutters(gutters).plan)
}

expect useful_in_ember_lane([]) == []

test "a length that runs straight down is wasted, unless it's an arm of a fork" {
  idle = [Gutter(4, 0, :down), Gutter(3, 2, :down)]
  expect useful_gutters(drafted([:add_house(Peg(3, 8))], idle + orange_gutters).plan)
    == orange_gutters
}

test "a dry length is wasted, even in a fork or below another dry one" {
  dry = [Gutter(5, 2, :left), Gutter(5, 2, :right), Gutter(6, 3, :left)]

  // The first is dry because the red has been led away, and the second because a roof has kept it.
  sheltered = [Gutter(1, 1, :left), Gutter(2, 7, :right)]
  expect useful_in_ember_lane([Gutter(1, 0, :right)] + dry + sheltered) == [Gutter(1, 0, :right)]
}

test "a length whose water ends in a drain isn't wasted" {
  gutters = [Gutter(1, 0, :right), Gutter(7, 0, :right)]
  expect useful_in_ember_lane(gutters) == gutters
}

test "the thinnest stream is still rain" {
  var gutters = List<Gutter>()
  for row in 0..grid.street_row {
    column = 7 - row % 2
    gutters.extend([Gutter(column, row, :left), Gutter(column, row, :right)])
  }

  expect useful_in_ember_lane(gutters) == gutters
}

test "on a hill full of gutters, leaving out the wasted ones moves no water and wastes no more" (
  seed: u32,
) {
  plan = scattered_gutters(hamlet(), seed)
  trimmed = Plan.from(plan.town, useful_gutters(plan))
  (before, after) = (pour(plan), pour(trimmed))
  for peg in all_pegs { expect after.at(peg) == before.at(peg) }
  expect useful_gutters(trimmed) == useful_gutters(plan)
}
