// Which streams have a label, and which label is shown at full size.
import ./game
import ./geometry { Point }
import ./grid { Peg }
import ./runoff
import ./streams { changes_in }
import ./toolbox
import ./weather

pub var are_hidden = false

// The label that a mouse is on, or that a finger last touched.
var pointed: Peg? = none

pub live pegs: List<Peg> = if @are_hidden {
  []
} else {
  changes_in(runoff.streams)
    .filter(peg => weather.has_reached(peg) and not game.town.collects_at(peg))
}

pub live enlarged = @pegs.first_where(peg => peg == @pointed)

pub fn toggle() { @are_hidden = not @are_hidden }

// A tool that builds reaches through the labels.
pub fn label_under(point: Point) -> Peg? {
  if toolbox.is_building { return none }
  @pegs.first_where(peg => point.is_on_label_at(peg))
}

pub fn enlarge_at(point: Point) { @pointed = label_under(point) }

pub fn close() { @pointed = none }

pub fn close_unless_at(point: Point) {
  if label_under(point) != @pointed { close() }
}

// A label that has gone isn't enlarged when it comes back.
task forget_pointed {
  restart on @enlarged

  if @enlarged is none { close() }
}
