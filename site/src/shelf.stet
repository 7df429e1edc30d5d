// What's saved of the made towns. It's kept apart from Progress, since a tab that still runs the
// page from before the workshop would take it for damage there, and erase it.
import json { Json }
import ./save { Visit }

// What was chosen last. Progress has the number of a numbered town.
pub type Choice = numbered | made(code: Text)

// Each town is saved by its code, which holds all of it.
pub data Shelf { visits: Map<Text, Visit> = Map(), last: Choice = :numbered }
pub Shelf is Json

// Chooses the town, and adds it if it's new.
pub fn Shelf.open(edit self, code: Str) {
  claim @visits.get(code) == some((old @visits).get(code) else Visit {})
  claim every other: Text {
    other == code or @visits.get(other) == (old @visits).get(other)
  }

  if not @visits.has(code) { @visits[code] = Visit {} }
  @last = :made(code)
}

pub fn Shelf.remove(edit self, code: Str) {
  claim not @visits.has(code) and @last != :made(code)
  claim every other: Text {
    other == code or @visits.get(other) == (old @visits).get(other)
  }

  @visits.retain((other, _) => other != code)
  if @last == :made(code) { @last = :numbered }
}
