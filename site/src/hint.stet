// Hints, which lead from any gutters to a town's known solution.
import ./grid { Gutter }
import ./plan { Plan }
import ./puzzle { Puzzle, is_solved }

pub type Hint = hang(Gutter) | take_down(Gutter)

// All that's left to do, with what's to be hung first. A player who has met par in another way has
// nothing left, and would lose the star by adding to it.
pub fn hints_for(puzzle: Puzzle, plan: Plan) -> List<Hint> {
  spec meets_par = is_solved(plan) and plan.gutters.size <= puzzle.par()
  claim every gutter: Gutter {
    result.has(:hang(gutter))
      == (not meets_par and puzzle.solution.has(gutter) and not plan.gutters.has(gutter))
  }

  claim every gutter: Gutter {
    result.has(:take_down(gutter))
      == (not meets_par and plan.gutters.has(gutter) and not puzzle.solution.has(gutter))
  }

  if plan.gutters.size <= puzzle.par() and is_solved(plan) { return [] }
  missing = puzzle.solution.filter(gutter => not plan.gutters.has(gutter))
  unwanted = plan.gutters.filter(gutter => not puzzle.solution.has(gutter))
  missing.map(gutter => Hint.hang(gutter)) + unwanted.map(gutter => Hint.take_down(gutter))
}
