// What the tests of the rules share.
import random
import ./grid { Peg, Slope, all_pegs, street_row }
import ./mix { Mix }
import ./order { Order }
import ./plan { Plan }
import ./puzzle { Puzzle, is_solved }
import ./town { Chimney, Clouds, House, Town }

pub fn hamlet(gutter_limit: Size = 300) -> Town {
  amber = Order { recipe: Mix { red: 1, yellow: 3 }, minimum: 8 }
  Town {
    clouds: Clouds { red: 2, yellow: 4, blue: 6 },
    houses: [House { name: "Bakery", roof: Peg(3, 6), order: amber }],
    chimneys: [Chimney { column: 6, top: 4, foot: 6 }],
    gutter_limit,
  }
}

// Gutters all over the town, with its limit lifted so that streams fork and blend many times.
pub fn scattered_gutters(town: Town, seed: u32) -> Plan {
  var rng = random.new(seed), plan = Plan(Town { ..town, gutter_limit: 300 })
  for _ in 0..rng.below(250) {
    peg = all_pegs[rng.below(all_pegs.size)]
    if peg.gutter(Slope.all[rng.below(3)]) is some(gutter) { _ = plan.hang(gutter) }
  }

  plan
}

// A fair puzzle needs some gutter, can be solved at par, and has nothing built on anything else.
pub fn expect_fair(puzzle: Puzzle) {
  plan = Plan.from(puzzle.town, puzzle.solution)
  expect plan.gutters == puzzle.solution and is_solved(plan)
  expect not is_solved(Plan(puzzle.town))

  var built = List<(Int, Int)>()
  for house in puzzle.town.houses {
    // A house's sign hangs over the peg below its wall.
    for row in house.roof.row..=house.roof.row + 2 { built.push((house.roof.column, row)) }
  }

  for chimney in puzzle.town.chimneys {
    for row in chimney.top..=chimney.foot { built.push((chimney.column, row)) }
  }

  expect Set.of(built).size == built.size
  expect built.all(((_, row)) => 0 < row <= street_row)
}
