// Which streams have a label.
import ./game
import ./grid { Peg }
import ./runoff
import ./streams { changes_in }
import ./weather

pub var are_hidden = false

pub live pegs: List<Peg> = if @are_hidden {
  []
} else {
  changes_in(runoff.streams)
    .filter(peg => weather.has_reached(peg) and not game.town.collects_at(peg))
}

pub fn toggle() { @are_hidden = not @are_hidden }
