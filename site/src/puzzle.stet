// A town together with a way to solve it, which sets its par.
import ./grid { Gutter }
import ./plan { Plan }
import ./rain { pour }
import ./town { Town }

pub data Puzzle { name: Text, advice: Text, town: Town, solution: List<Gutter> }

pub fn Puzzle.par(self) -> Size { @solution.size }

// Whether all of the solution can be hung in the town, and then satisfies every house.
pub fn Puzzle.is_solvable_at_par(self) -> Bool {
  spec hung = Plan.from(@town, @solution)
  claim result
    == (hung.gutters == @solution and every house in @town.houses {
      house.order.judge(pour(hung).at(house.roof)) == :satisfied
    })

  // So nobody needs more gutter than the town has, even for a star.
  claim if result { hung.gutters.size == @par() and @par() <= @town.gutter_limit }

  plan = Plan.from(@town, @solution)
  plan.gutters == @solution and is_solved(plan)
}

pub fn is_solved(plan: Plan) -> Bool {
  claim never panics
  claim terminates
  claim result == every house in plan.town.houses {
    house.order.judge(pour(plan).at(house.roof)) == :satisfied
  }

  rainfall = pour(plan)
  plan.town.houses.all(house => house.order.judge(rainfall.at(house.roof)) == :satisfied)
}

// Hangs gutters that were saved as a win, or returns none if they don't solve the town.
pub fn winning_plan(town: Town, gutters: [Gutter]) -> Plan? {
  claim if result is some(plan) { is_solved(plan) and identical(plan.town, town) }
  claim if result is some(plan) { identical(plan, Plan.from(town, gutters)) }
  claim (result is none) == not is_solved(Plan.from(town, gutters))

  plan = Plan.from(town, gutters)
  if is_solved(plan) { plan } else { none }
}

pub proof fn order_does_not_matter(plan: Plan, other: Plan) {
  require identical(plan.town, other.town) and plan.has_same_gutters(other)
  claim is_solved(plan) == is_solved(other) and plan.gutters.size == other.gutters.size

  rain.pours_alike(plan, other)
  pigeonhole(plan.gutters, gutter => gutter, other.gutters)
  pigeonhole(other.gutters, gutter => gutter, plan.gutters)
}
