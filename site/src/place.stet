// Somewhere that the player can be.
import ./atlas { TownNumber }
import ./made_town { MadeTown }
import ./puzzle { Puzzle }

pub type Place = numbered(TownNumber) | made(MadeTown) | workshop

pub fn Place.puzzle(self) -> Puzzle? {
  claim if self is :made(_) { result is some(puzzle) and puzzle.is_solvable_at_par() }

  match self {
    :numbered(number) => atlas.puzzle_at(number)
    :made(made) => made.puzzle
    :workshop => none
  }
}
