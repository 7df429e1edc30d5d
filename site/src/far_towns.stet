// Makes up the towns beyond the tour, by working backward. It hangs gutters at random and builds
// houses that order whatever comes out, so there's always a solution.
import random { Rng }
import ./grid { Peg, Row, Slope, columns }
import ./mix { Mix, drops_per_bucket }
import ./order { Order }
import ./plan { Plan }
import ./puzzle { Puzzle, is_solved }
import ./rain { pour }
import ./town { Chimney, Clouds, House, Town }

const highest_roof = 7
const lowest_roof = 9
const most_parts = 8
const least_par = 8
const spare_lengths = 2

const first_names: List<Text> = [
  "Ash", "Pewter", "Slate", "Flint", "Dove", "Cinder", "Pebble", "Mist", "Heron",
]

const last_names: List<Text> = ["Rise", "Hollow", "Brow", "Steps", "Bank", "Knoll", "Ridge", "End"]

const trades: List<Text> = [
  "Bakery", "Dairy", "Inn", "Forge", "School", "Mill", "Tailor", "Library", "Pottery",
]

// A seed always gives the same town.
pub fn invent(seed: Int) -> Puzzle {
  claim never panics
  claim result.is_solvable_at_par()

  // A town with no houses would be solvable too.
  claim result.town.houses.size >= 2

  var rng = random.new(seed)
  loop {
    if attempt(edit rng) is some(found) { return found }
  }
}

// Returns none if the town would be dull, or couldn't be solved.
fn attempt(edit rng: Rng) -> Puzzle? {
  sketch = random_gutters(edit rng, empty_town(edit rng))
  houses = houses_under(edit rng, sketch)
  blends = houses.map(house => house.order.recipe).filter(recipe => recipe.pigments().size > 1)
  if Set.of(blends).size < 2 { return none }

  solution = pruned(Plan.from(Town { ..sketch.town, houses }, sketch.gutters))
  if solution.gutters.size < least_par { return none }
  invented = Puzzle {
    name: "{first_names[rng.below(first_names.size)]} {last_names[rng.below(last_names.size)]}",
    advice: "The roofers out here aren't as thrifty, so you may well beat their par.",
    town: Town { ..solution.town, gutter_limit: solution.gutters.size + spare_lengths },
    solution: solution.gutters,
  }

  // Working backward should always pass this. It's what `invent`'s claim rests on, so the steps
  // above need no proof.
  if invented.is_solvable_at_par() { invented } else { none }
}

// Stet promises that `below` gives the same numbers in later releases, but not that `between` does.
fn roll(edit rng: Rng, low: Int, high: Int) -> Int { low + rng.below(high - low + 1) }

fn empty_town(edit rng: Rng) -> Town {
  claim every chimney in result.chimneys { chimney.foot < highest_roof }

  var sky = [roll(edit rng, 1, 2), 4, roll(edit rng, 6, 7)]
  rng.shuffle(edit sky)
  var chimneys = List<Chimney>()
  for column in [roll(edit rng, 0, 3), roll(edit rng, 5, 8)] {
    top = roll(edit rng, 3, 4)
    chimneys.push(Chimney { column, top, foot: top + 2 })
  }

  clouds = Clouds { red: sky[0], yellow: sky[1], blue: sky[2] }
  Town { clouds, houses: [], chimneys, gutter_limit: 20 }
}

fn random_gutters(edit rng: Rng, take town: Town) -> Plan {
  claim identical(result.town, old town)

  var plan = Plan(town)
  for row in 0..highest_roof {
    for (peg, _) in wet_pegs(plan, row) {
      for slope in rng.sample(Slope.all, rng.below(3)) {
        if peg.gutter(slope) is some(gutter) { _ = plan.hang(gutter) }
      }
    }
  }

  plan
}

fn wet_pegs(plan: Plan, row: Row) -> List<(Peg, Mix)> {
  claim result.size <= columns
  claim every later in 0..result.size {
    every earlier in 0..later { result[earlier].0.column < result[later].0.column }
  }

  rainfall = pour(plan)
  pegs = List.filled_by(columns, column => Peg(column, row))
  pegs.map(peg => (peg, rainfall.at(peg))).filter(((_, water)) => not water.is_empty())
}

// Below the last gutter the water only falls, so a house gets the same at any height.
fn houses_under(edit rng: Rng, plan: Plan) -> List<House> {
  claim every house in result { highest_roof <= house.roof.row <= lowest_roof }
  claim every later in 0..result.size {
    every earlier in 0..later { result[earlier].roof.column < result[later].roof.column }
  }

  names = rng.sample(trades, columns)
  var houses = List<House>()
  for (peg, water) in wet_pegs(plan, highest_roof) {
    (recipe, minimum) = (water.lowest_terms(), water.total() / drops_per_bucket)
    is_cramped = houses.any(house => house.roof.column == peg.column - 1)
    if is_cramped or recipe.total() > most_parts or minimum < 2 { continue }
    roof = Peg(peg.column, roll(edit rng, highest_roof, lowest_roof))
    houses.push(House { name: names[peg.column], roof, order: Order { recipe, minimum } })
  }

  houses
}

// Takes down each gutter that the town can do without.
fn pruned(plan: Plan) -> Plan {
  var best = plan
  for gutter in plan.gutters {
    var shorter = best
    shorter.take_down(gutter)
    if is_solved(shorter) { best = shorter }
  }

  best
}
