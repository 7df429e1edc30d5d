// A town together with a way to solve it, which sets its par.
import ./grid { Gutter }
import ./plan { Plan }
import ./rain { pour }
import ./town { Town }

pub data Puzzle { name: Text, advice: Text, town: Town, solution: List<Gutter> }

pub fn Puzzle.par(self) -> Size { @solution.size }

// The first length of the solution that the player doesn't know of yet.
pub fn Puzzle.next_hint(self, known: [Gutter]) -> Gutter? {
  @solution.first_where(gutter => not known.has(gutter))
}

pub fn is_solved(plan: Plan) -> Bool {
  claim never panics
  claim terminates
  claim result == every house in plan.town.houses {
    house.order.judge(pour(plan).at(house.roof)) == :satisfied
  }

  rainfall = pour(plan)
  plan.town.houses.all(house => house.order.judge(rainfall.at(house.roof)) == :satisfied)
}
