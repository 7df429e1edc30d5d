// The town that's on show, and the work that's been done in it, with its Undo.
import extra/undo { History }
import ./draft { Draft }
import ./place { Place }
import ./plan { Plan }
import ./puzzle { is_solved }
import ./saves/draft_store
import ./saves/entry_store
import ./saves/progress
import ./weather

// All that a step of Undo brings back.
pub type Work = playing(Plan) | making(Draft)

pub var place: Place = progress.last_place()
pub live puzzle = @place.puzzle()

live town_record = progress.record_of(@place)

pub live saved_work: Work = match @puzzle {
  some(played) => :playing(Plan.from(played.town, @town_record.gutters))
  none => :making(draft_store.current)
}

pub var work = @saved_work
pub var history = History<Work>.new()

pub live draft: Draft? = if @work is :making(made) { made } else { none }

pub live plan: Plan = match @work {
  :playing(played) => played
  :making(made) => made.plan
}

pub live town = @plan.town
pub live is_won = @puzzle is not none and weather.has_reached_street and is_solved(@plan)
pub live best_plan = @town_record.best_win(@town)

// The rules are proved of a plan's own town, so that has to be the puzzle's.
tested claim if @puzzle is some(played) {
  @plan.town == played.town and @draft is none
} else {
  @draft is not none
}

task record_win {
  restart on @is_won, @plan

  if @is_won { progress.save_win(@place, @plan) }
}

task check_saved_town {
  restart on @place, entry_store.current

  progress.check_town(@place, @town)
}

pub fn open(place: Place) {
  @place = place
  load_work()
}

// Shows what's saved, and starts Undo afresh.
pub fn load_work() {
  @work = @saved_work
  @history.clear()
}

// Makes the change as one step for Undo.
pub fn record(take changed: Work) {
  if changed == @work { return }
  @history.record(@work)
  @work = changed
  save_work()
}

pub fn step_back() {
  if @history.undo(edit @work) { save_work() }
}

pub fn step_forward() {
  if @history.redo(edit @work) { save_work() }
}

fn save_work() {
  match @work {
    :playing(played) => progress.save_gutters(@place, played.gutters)
    :making(made) => draft_store.save(made)
  }
}
