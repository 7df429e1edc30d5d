// Hanging gutters and taking them down, in a town or in the workshop.
import ./game
import ./grid { Gutter, Peg }
import ./notice
import ./plan { Plan }
import ./stroke { Stroke }
import ./wording

pub var stroke: Stroke? = none

// The plan as it would be if the stroke ended now. This is the one that's drawn.
pub live shown = with_stroke(game.plan, @stroke)

fn with_stroke(take base: Plan, pending: Stroke?) -> Plan {
  if pending is some(drawn) { drawn.hang_on(edit base) }
  base
}

pub fn begin_stroke(peg: Peg) { @stroke = Stroke(peg) }

pub fn aim_stroke(peg: Peg) {
  if edit @stroke is some(stroke) { stroke.drag_to(game.town, peg) }
}

pub fn cancel_stroke() { @stroke = none }

pub fn finish_stroke() {
  if @stroke.take() is some(finished) { hang(finished) }
}

pub fn hang(finished: Stroke) {
  var changed = game.plan
  if finished.hang_on(edit changed) is some(mishap) {
    notice.show(wording.explain(mishap), kind: :warning)
  }

  adopt(changed)
}

pub fn take_down(gutter: Gutter) {
  var changed = game.plan
  changed.take_down(gutter)
  adopt(changed)
}

pub fn clear() { adopt(Plan(game.town)) }

pub fn hang_best() {
  if game.best_plan is some(best) { adopt(best) }
}

fn adopt(take changed: Plan) {
  game.record(
    if game.draft is some(made) {
      :making(made.with_gutters(changed.gutters))
    } else {
      :playing(changed)
    }
  )
}
