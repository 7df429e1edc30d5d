// Every town by its number. The tour comes first, and invented towns follow without end.
import ./far_towns
import ./puzzle { Puzzle }
import ./tour { tour }

pub type TownNumber = Int where it >= 1

// The build works this out by playing each solution, which would take a proof too long.
const is_tour_solvable: Bool = tour.all(puzzle => puzzle.is_solvable_at_par())

pub fn puzzle_at(number: TownNumber) -> Puzzle {
  claim if number <= tour.size { identical(result, tour[number - 1]) and is_tour_solvable }
  claim if number > tour.size { result.is_solvable_at_par() }

  if number <= tour.size { tour[number - 1] } else { far_towns.invent(number) }
}

// The map starts with the tour and one town beyond it, and each town that's solved adds the next.
pub fn known_towns(visited: [TownNumber], solved: [TownNumber]) -> List<TownNumber> {
  var known: List<TownNumber> = List.filled_by(tour.size + 1, i => i + 1)
  known.extend(visited)
  for number in solved {
    // Only a damaged save has the largest number, which no town follows.
    if number.checked_add(1) is some(next) { known.push(next) }
  }

  known.sort()
  known.dedup()
  known
}
