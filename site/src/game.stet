// The state of the town that's being played or made.
import extra/undo { History }
import ./draft { Change, Draft, Objection }
import ./grid { Gutter, Peg }
import ./hint { Hint, hints_for }
import ./made_town { MadeTown }
import ./mix { Mix }
import ./notice
import ./place { Place }
import ./plan { Plan }
import ./puzzle { is_solved }
import ./rain
import ./saves/draft_store
import ./saves/entry_store
import ./saves/progress
import ./streams { changes_in, streams_of }
import ./stroke { Stroke }
import ./weather
import ./wording
import ./zoning { Breach }

// All that a step of Undo brings back.
pub type Work = playing(Plan) | making(Draft)

pub var place: Place = progress.last_place()
pub live puzzle = @place.puzzle()

live town_record = progress.record_of(@place)

live saved_work: Work = match @puzzle {
  some(played) => :playing(Plan.from(played.town, @town_record.gutters))
  none => :making(draft_store.current)
}

var work = @saved_work
pub var stroke: Stroke? = none
pub var history = History<Work>.new()
var given_hints: List<Hint> = []
pub var latest_hint: Hint? = none
pub var hides_labels = false

pub live draft: Draft? = if @work is :making(made) { made } else { none }

pub live plan: Plan = match @work {
  :playing(played) => played
  :making(made) => made.plan
}

pub live town = @plan.town

// The plan as it would be if the stroke ended now. This is the one that's drawn.
pub live shown = with_stroke(@plan, @stroke)
pub live rainfall = rain.pour(@shown)
pub live streams = streams_of(@shown, @rainfall)

pub live labeled_pegs: List<Peg> = if @hides_labels {
  []
} else {
  changes_in(@streams).filter(peg => weather.has_reached(peg) and not @town.collects_at(peg))
}

pub live is_won = @puzzle is not none and weather.has_reached_street and is_solved(@plan)

live needed_hints: List<Hint> = if @puzzle is some(puzzle) { hints_for(puzzle, @plan) } else { [] }
pub live hints = @needed_hints.filter(hint => @given_hints.has(hint))

pub live marked_gutters =
  @hints.filter_map(hint => if hint is :take_down(gutter) { some(gutter) } else { none })

pub live next_hint = @needed_hints.first_where(hint => not @given_hints.has(hint))

pub live best_plan = @town_record.best_win(@town)

// The rules are proved of a plan's own town, so that has to be the puzzle's.
tested claim if @puzzle is some(played) {
  @plan.town == played.town and @draft is none
} else {
  @draft is not none
}

task record_win {
  restart on @is_won, @plan

  if @is_won { progress.save_win(@place, @plan) }
}

task check_saved_town {
  restart on @place, entry_store.current

  progress.check_town(@place, @town)
}

// An outline comes back if its gutter is taken down again, but a mark is gone for good.
task forget_hints {
  restart on @needed_hints

  @given_hints = @given_hints.filter(hint => hint is :hang(_) or @needed_hints.has(hint))
  if @latest_hint is some(hint) and not @needed_hints.has(hint) { @latest_hint = none }
}

task follow_other_tabs {
  restart on @saved_work

  if @saved_work != @work { load_work() }
}

// This isn't saved as a choice, since the tab that removed the town has made the latest one.
task leave_removed_town {
  restart on progress.is_removed(@place)

  if progress.is_removed(@place) { enter(:numbered(1)) }
}

fn load_work() {
  @work = @saved_work
  @history.clear()
}

pub fn travel_to(destination: Place) {
  enter(destination)
  progress.save_last_place(destination)
}

pub fn remove_town(made: MadeTown) {
  if @place == :made(made) { travel_to(:numbered(1)) }
  progress.remove(made)
}

fn enter(destination: Place) {
  weather.stop()
  cancel_stroke()
  @place = destination
  @given_hints.clear()
  @latest_hint = none
  load_work()
}

fn save_work() {
  match @work {
    :playing(played) => progress.save_gutters(@place, played.gutters)
    :making(made) => draft_store.save(made)
  }
}

pub fn toggle_labels() { @hides_labels = not @hides_labels }

// The water that has reached the peg so far.
pub fn water_at(peg: Peg) -> Mix {
  if weather.has_reached(peg) { @rainfall.at(peg) } else { Mix {} }
}

fn with_stroke(take base: Plan, pending: Stroke?) -> Plan {
  if pending is some(drawn) { drawn.hang_on(edit base) }
  base
}

pub fn begin_stroke(peg: Peg) { @stroke = Stroke(peg) }

pub fn aim_stroke(peg: Peg) {
  if edit @stroke is some(stroke) { stroke.drag_to(@town, peg) }
}

pub fn cancel_stroke() { @stroke = none }

pub fn finish_stroke() {
  if @stroke.take() is some(finished) { hang(finished) }
}

pub fn hang(finished: Stroke) {
  var changed = @plan
  if finished.hang_on(edit changed) is some(mishap) {
    notice.show(wording.explain(mishap), kind: :warning)
  }

  adopt(changed)
}

pub fn take_down(gutter: Gutter) {
  var changed = @plan
  changed.take_down(gutter)
  adopt(changed)
}

pub fn clear() { adopt(Plan(@town)) }

pub fn hang_best() {
  if @best_plan is some(best) { adopt(best) }
}

pub fn change_draft(change: Change) -> ignorable Bool {
  before = @draft else return false
  changed = before.changed(change) catch refusal {
    match refusal {
      Objection(objection) => refuse(objection)
      Breach(breach) => notice.show(wording.cite(breach), kind: :warning)
    }

    return false
  }

  record(:making(changed))
  true
}

pub fn refuse(objection: Objection) { notice.show(wording.object(objection), kind: :warning) }

fn adopt(take changed: Plan) {
  record(
    if @draft is some(made) {
      :making(made.with_gutters(changed.gutters))
    } else {
      :playing(changed)
    }
  )
}

// Makes the change as one step for Undo.
fn record(take changed: Work) {
  if changed == @work { return }
  @history.record(@work)
  @work = changed
  save_work()
}

pub fn step_back() {
  if @history.undo(edit @work) { save_work() }
}

pub fn step_forward() {
  if @history.redo(edit @work) { save_work() }
}

pub fn show_hint() {
  hint = @next_hint else return
  if hint is :take_down(_) and @marked_gutters.is_empty() {
    notice.show("A cross marks a gutter to take down.")
  } else if @given_hints.is_empty() {
    notice.show("Hints outline one way to meet par, which may differ from yours.")
  }

  @given_hints.push(hint)
  @latest_hint = hint
}
