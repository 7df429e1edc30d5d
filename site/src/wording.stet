// The sentences that the page uses for what the rules decide.
import ./stroke { Mishap }

pub fn explain(mishap: Mishap) -> Str {
  match mishap {
    :uphill => "Water never runs uphill. Start at the top, and drag down."
    :too_flat => "That's too flat. A gutter drops one row for each step sideways."
    :refused(:chimney) => "A chimney is in the way."
    :refused(:wall) => "A wall is in the way. A house takes water at its roof."
    :refused(:end_of_the_line) => "Water stops at a roof or a drain."
    :refused(:crowded_fork) => "A fork has only two arms."
    :refused(:out_of_gutter) => "You're out of gutter. Click a length to take it down."
  }
}
