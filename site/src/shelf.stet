// What older pages saved of the made towns. It's still read, and a town can be removed from it.
import json { Json }
import ./save { Visit }
import ./town_code { town_in }

// What was chosen last. Progress has the number of a numbered town.
pub type Choice = numbered | made(code: Text) | workshop
pub Choice is Json

// Each town is saved by its code, which holds all of it.
pub data Shelf { visits: Map<Text, Visit> = Map(), last: Choice = :numbered }
pub Shelf is Json

pub fn Shelf.remove(edit self, code: Str) {
  claim not @visits.has(code) and @last != :made(code)
  claim every other: Text {
    other == code or @visits.get(other) == (old @visits).get(other)
  }

  @visits.retain((other, _) => other != code)
  if @last == :made(code) { @last = :numbered }
}

// Drops each code that isn't a town's. As with a numbered town, a visit is checked when it's
// opened.
pub fn Shelf.check(edit self, opened: Choice) {
  claim every code, _ in @visits { town_in(code) is not none }
  claim every code: Text {
    if town_in(code) is not none and opened != :made(code) {
      @visits.get(code) == (old @visits).get(code)
    }
  }

  @visits.retain((code, _) => town_in(code) is not none)
  prove every code: Text {
    if town_in(code) is not none { @visits.get(code) == (old @visits).get(code) }
  }

  if @last is :made(code) and not @visits.has(code) { @last = :numbered }
  if opened is :made(code)
      and town_in(code) is some(made)
      and edit @visits.get(code) is some(visit) {
    visit = visit.possible_in(made.puzzle.town)
  }
}
