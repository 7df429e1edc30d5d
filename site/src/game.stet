// The state of the town that's being played.
import widgets/toasts
import ./grid { Gutter, Peg }
import ./mix { Mix }
import ./plan { Plan }
import ./rain
import ./stroke { Stroke }
import ./tour { tour }
import ./weather
import ./wording

pub var puzzle = tour[0]
var plan = Plan(tour[0].town)
pub var stroke: Stroke? = none

// The plan as it would be if the stroke ended now. This is the one that's drawn.
pub live draft = with_stroke(@plan, @stroke)
pub live rainfall = rain.pour(@draft)

// The water that has reached the peg so far.
pub fn water_at(peg: Peg) -> Mix {
  if weather.has_reached(peg) { @rainfall.at(peg) } else { Mix {} }
}

fn with_stroke(take base: Plan, pending: Stroke?) -> Plan {
  if pending is some(drawn) { drawn.hang_on(edit base) }
  base
}

pub fn begin_stroke(peg: Peg) { @stroke = Stroke(peg) }

pub fn aim_stroke(peg: Peg) {
  // People drag to the middle of a house, and mean its roof.
  aim = if @puzzle.town.site(peg) == :wall { Peg(peg.column, peg.row - 1) } else { peg }
  if edit @stroke is some(stroke) { stroke.aim_at(aim) }
}

pub fn cancel_stroke() { @stroke = none }

pub fn finish_stroke() {
  finished = @stroke.take() else return
  if finished.hang_on(edit @plan) is some(mishap) {
    toasts.show(wording.explain(mishap), kind: :warning)
  }
}

pub fn take_down(gutter: Gutter) { @plan.take_down(gutter) }
