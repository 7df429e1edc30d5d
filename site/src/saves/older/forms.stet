// The forms in which older pages saved the whole game, before there were entries.
import json { Json }
import ../../atlas { TownNumber }
import ../../grid { Gutter }
import ../../plan { Plan }
import ../../puzzle { winning_plan }
import ../../town { Town }
import ../../town_code { town_in }
import ../entries { Choice }

// `best` is the fewest lengths that the town was solved with, and `best_gutters` are those of its
// shortest win. The first pages saved only the score, so that may be lower than the gutters' count.
pub data Visit { gutters: List<Gutter> = [], best: Size? = none, best_gutters: List<Gutter> = [] }
pub Visit is Json

// The numbered towns. Today's page still saves `last_town` here, but adds no visits.
pub data Progress { last_town: TownNumber = 1, visits: Map<TownNumber, Visit> = Map() }
pub Progress is Json

// The made towns, each by its code, which holds all of it.
pub data Shelf { visits: Map<Text, Visit> = Map(), last: Choice = :numbered }
pub Shelf is Json

// Leaves out what's well formed but impossible in the town, such as a gutter through a chimney, or
// a win that doesn't solve it.
fn Visit.possible_in(self, town: Town) -> Visit {
  claim result.gutters == Plan.from(town, @gutters).gutters and result.best == @best
  claim result.best_gutters == (winning_plan(town, @best_gutters)?.gutters else [])

  Visit {
    ..self,
    gutters: Plan.from(town, @gutters).gutters,
    best_gutters: winning_plan(town, @best_gutters)?.gutters else [],
  }
}

// Inventing a town takes a while, so each is only checked when it's opened.
pub fn Progress.check_town(edit self, number: TownNumber) {
  claim @last_town == old @last_town
  claim every other: TownNumber {
    other == number or @visits.get(other) == (old @visits).get(other)
  }

  if edit @visits.get(number) is some(visit) {
    visit = visit.possible_in(atlas.puzzle_at(number).town)
  }
}

pub fn Shelf.remove(edit self, code: Str) {
  claim not @visits.has(code) and @last != :made(code)
  claim every other: Text {
    other == code or @visits.get(other) == (old @visits).get(other)
  }

  @visits.retain((other, _) => other != code)
  if @last == :made(code) { @last = :numbered }
}

// Drops each code that isn't a town's. As with a numbered town, a visit is checked when it's
// opened.
pub fn Shelf.check(edit self, opened: Choice) {
  claim every code, _ in @visits { town_in(code) is not none }
  claim every code: Text {
    if town_in(code) is not none and opened != :made(code) {
      @visits.get(code) == (old @visits).get(code)
    }
  }

  @visits.retain((code, _) => town_in(code) is not none)
  prove every code: Text {
    if town_in(code) is not none { @visits.get(code) == (old @visits).get(code) }
  }

  if @last is :made(code) and not @visits.has(code) { @last = :numbered }
  if opened is :made(code)
      and town_in(code) is some(made)
      and edit @visits.get(code) is some(visit) {
    visit = visit.possible_in(made.puzzle.town)
  }
}
