// What's saved of a game.
import json { Json }
import ./atlas { TownNumber }
import ./grid { Gutter }
import ./plan { Plan }
import ./town { Town }

// `best` is the fewest lengths that the town has been solved with.
pub data Visit { gutters: List<Gutter> = [], best: Size? = none }
pub Visit is Json

pub data Progress { last_town: TownNumber = 1, visits: Map<TownNumber, Visit> = Map() }
pub Progress is Json

// Returns none if any piece can't be read. That includes an unknown name, since a damaged one would
// otherwise be skipped without a word, with all that's under it.
pub fn read_whole(text: Str) -> Progress? {
  json.decode_saved<Progress>(text) catch _ { return none }
}

// Leaves out what's well formed but impossible in the town, such as a gutter through a chimney.
pub fn Visit.possible_in(self, town: Town) -> Visit {
  claim result.gutters == Plan.from(town, @gutters).gutters and result.best == @best

  Visit { ..self, gutters: Plan.from(town, @gutters).gutters }
}

// Inventing a town takes a while, so each is only checked when it's opened.
pub fn Progress.check_town(edit self, number: TownNumber) {
  claim @last_town == old @last_town
  claim every other: TownNumber {
    other == number or @visits.get(other) == (old @visits).get(other)
  }

  if edit @visits.get(number) is some(visit) {
    visit = visit.possible_in(atlas.puzzle_at(number).town)
  }
}
