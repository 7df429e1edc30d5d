import ./grid { Gutter, all_pegs }
import ./samples { hamlet, scattered_gutters }

fn rain_on(gutters: [Gutter]) -> Rainfall { pour(Plan.from(hamlet(), gutters)) }

test "with no gutters, rain falls to the street or runs down a chimney to its drain" {
  rainfall = rain_on([])
  expect rainfall.at(Peg(2, 11)) == Mix { red: 2048 }
  expect rainfall.at(Peg(6, 6)) == Mix { blue: 2048 }
  expect rainfall.at(Peg(6, 7)).is_empty()
}

test "a fork halves a stream, a junction blends two, and a roof keeps what it gets" {
  rainfall = rain_on([Gutter(2, 0, :left), Gutter(2, 0, :right), Gutter(4, 2, :left)])
  expect rainfall.at(Peg(1, 11)) == Mix { red: 1024 }
  expect rainfall.at(Peg(3, 2)) == Mix { red: 1024 }
  expect rainfall.at(Peg(3, 6)) == Mix { red: 1024, yellow: 2048 }
  expect rainfall.at(Peg(3, 7)).is_empty()
}

test "gutters that cross between pegs don't blend" {
  rainfall = rain_on([Gutter(2, 0, :right), Gutter(3, 1, :right), Gutter(4, 1, :left)])
  expect rainfall.at(Peg(3, 2)) == Mix { yellow: 2048 }
  expect rainfall.at(Peg(4, 2)) == Mix { red: 2048 }
}

test "a stream that forks in every row is still exact" {
  var gutters = List<Gutter>()
  for row in 0..street_row {
    column = 2 - row % 2
    gutters.extend([Gutter(column, row, :left), Gutter(column, row, :right)])
  }

  var town = hamlet()
  town.houses.clear()
  expect pour(Plan.from(town, gutters)).at(Peg(1, 11)) == Mix { red: 1 }
}

// A plain model, which follows every path from a cloud by itself.
fn trickle(plan: Plan, peg: Peg, drops: Int, edit reached: Map<Peg, Int>) {
  reached.get_or_insert(peg, 0) += drops
  if plan.town.site(peg) is :roof | :drain { return }
  arms = plan.gutters.filter(gutter => gutter.from == peg)
  if arms.is_empty() {
    trickle(plan, Peg(peg.column, peg.row + 1), drops, edit reached)
  }

  for arm in arms { trickle(plan, arm.to(), drops / arms.size, edit reached) }
}

test "a hill full of gutters matches the plain model" (seed: u32) {
  plan = scattered_gutters(hamlet(), seed)
  rainfall = pour(plan)
  for pigment in Pigment.all {
    var reached = Map<Peg, Int>()
    trickle(plan, Peg(plan.town.clouds.column(pigment), 0), 2048, edit reached)
    for peg in all_pegs {
      expect rainfall.at(peg).amount(pigment) == (reached.get(peg) else 0)
    }
  }
}
