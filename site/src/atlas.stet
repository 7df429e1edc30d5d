// Every town by its number. The tour comes first, and invented towns follow without end.
import ./far_towns
import ./puzzle { Puzzle }
import ./tour { tour }

pub type TownNumber = Int where it >= 1

pub fn puzzle_at(number: TownNumber) -> Puzzle {
  if number <= tour.size { tour[number - 1] } else { far_towns.invent(number) }
}
