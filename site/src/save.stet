// What's saved of a game.
import json { Json }
import ./atlas { TownNumber }
import ./grid { Gutter }
import ./plan { Plan }
import ./puzzle { is_solved, winning_plan }
import ./town { Town }

// `best` is the fewest lengths that the town has been solved with, and `best_gutters` are those of
// its shortest win. Older saves have only the score, so that may be lower than the gutters' count.
pub data Visit { gutters: List<Gutter> = [], best: Size? = none, best_gutters: List<Gutter> = [] }
pub Visit is Json

pub data Progress { last_town: TownNumber = 1, visits: Map<TownNumber, Visit> = Map() }
pub Progress is Json

// Returns none if any piece can't be read. That includes an unknown name, since a damaged one would
// otherwise be skipped without a word, with all that's under it.
pub fn read_whole<T: Json + Owned>(text: Str) -> T? {
  json.decode_saved<T>(text) catch _ { return none }
}

pub fn Visit.record_win(edit self, won: Plan) {
  require is_solved(won)

  // The shortest win is kept, and the latest among equals.
  spec earlier = winning_plan(won.town, old @best_gutters)
  claim @best_gutters
    == if earlier is some(kept) and kept.gutters.size < won.gutters.size {
      old @best_gutters
    } else {
      won.gutters
    }

  claim @best == min(won.gutters.size, old @best else won.gutters.size)
  claim @gutters == old @gutters

  // After a win there's always a best to hang, and it's no longer than this win or the last best.
  claim winning_plan(won.town, @best_gutters) is some(best)
    and best.gutters.size <= won.gutters.size
    and if earlier is some(kept) { best.gutters.size <= kept.gutters.size }

  lengths = won.gutters.size
  @best = min(lengths, @best else lengths)
  if winning_plan(won.town, @best_gutters) is some(kept) and kept.gutters.size < lengths { return }
  @best_gutters = won.gutters
}

// Leaves out what's well formed but impossible in the town, such as a gutter through a chimney, or
// a win that doesn't solve it.
pub fn Visit.possible_in(self, town: Town) -> Visit {
  claim result.gutters == Plan.from(town, @gutters).gutters and result.best == @best
  claim result.best_gutters == (winning_plan(town, @best_gutters)?.gutters else [])

  Visit {
    ..self,
    gutters: Plan.from(town, @gutters).gutters,
    best_gutters: winning_plan(town, @best_gutters)?.gutters else [],
  }
}

// Inventing a town takes a while, so each is only checked when it's opened.
pub fn Progress.check_town(edit self, number: TownNumber) {
  claim @last_town == old @last_town
  claim every other: TownNumber {
    other == number or @visits.get(other) == (old @visits).get(other)
  }

  if edit @visits.get(number) is some(visit) {
    visit = visit.possible_in(atlas.puzzle_at(number).town)
  }
}
