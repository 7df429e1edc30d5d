// Hints, which lead from any gutters to a town's known solution.
import ./grid { Gutter }
import ./plan { Plan }
import ./puzzle { Puzzle, is_solved, order_does_not_matter }

pub type Hint = hang(Gutter) | take_down(Gutter)

// All that's left to do, with what's to be hung first. A player who has met par in another way has
// nothing left, and would lose the star by adding to it.
pub fn hints_for(puzzle: Puzzle, plan: Plan) -> List<Hint> {
  spec meets_par = is_solved(plan) and plan.gutters.size <= puzzle.par()
  claim every gutter: Gutter {
    result.has(:hang(gutter))
      == (not meets_par and puzzle.solution.has(gutter) and not plan.gutters.has(gutter))
  }

  claim every gutter: Gutter {
    result.has(:take_down(gutter))
      == (not meets_par and plan.gutters.has(gutter) and not puzzle.solution.has(gutter))
  }

  if plan.gutters.size <= puzzle.par() and is_solved(plan) { return [] }
  missing = puzzle.solution.filter(gutter => not plan.gutters.has(gutter))
  unwanted = plan.gutters.filter(gutter => not puzzle.solution.has(gutter))
  missing.map(gutter => Hint.hang(gutter)) + unwanted.map(gutter => Hint.take_down(gutter))
}

// Taking down all that's marked and hanging all that's outlined solves the town at par or better.
pub proof fn hints_lead_to_par(puzzle: Puzzle, plan: Plan, hints: List<Hint>, followed: Plan) {
  require puzzle.is_solvable_at_par()
  require identical(plan.town, puzzle.town) and identical(followed.town, puzzle.town)
  require hints_for(puzzle, plan) returns _ and hints_for(puzzle, plan) == hints
  require every gutter: Gutter {
    followed.gutters.has(gutter)
      == (hints.has(:hang(gutter))
        or (plan.gutters.has(gutter) and not hints.has(:take_down(gutter))))
  }

  claim is_solved(followed) and followed.gutters.size <= puzzle.par()

  if is_solved(plan) and plan.gutters.size <= puzzle.par() {
    order_does_not_matter(plan, followed)
  } else {
    order_does_not_matter(Plan.from(puzzle.town, puzzle.solution), followed)
  }
}
