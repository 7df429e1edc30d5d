// The controls and figures beside the board.
import icons { Icon }
import ../game
import ../hinting
import ../labels
import ../moves
import ../weather
import ./orders { Orders }
import ./sharing { CopyLink }
import ./tools { ToolPicker }
import ./victory { Victory }
import ./workshop { DraftDetails }

pub view Panel() {
  <section class="panel" aria-label="Orders and controls">
    if game.draft is not none { <ToolPicker/> }
    <RainButton/>
    <Tools/>
    <Supply/>
    <LabelSwitch/>
    <div role="status">
      if game.is_won and game.puzzle is some(puzzle) { <Victory par={puzzle.par()}/> }
    </div>
    <Orders/>
    if game.place is :made(made) { <CopyLink made={made}/> }
    if game.draft is some(draft) { <DraftDetails draft={draft}/> }
  </section>
}

view RainButton() {
  <button class="main-button" class.primary={not weather.is_raining} on.click={weather.toggle()}>
    if weather.is_raining {
      <Icon name={icons.cloud_off}/>
      "Stop the rain"
    } else {
      <Icon name={icons.cloud_rain}/>
      "Start the rain"
    }
  </button>
}

view Tools() {
  <div class="tools">
    <button disabled={not game.history.can_undo()} on.click={game.step_back()}>
      <Icon name={icons.undo_2}/>"Undo"
    </button>
    <button disabled={not game.history.can_redo()} on.click={game.step_forward()}>
      <Icon name={icons.redo_2}/>"Redo"
    </button>
    <button disabled={game.plan.gutters.is_empty()} on.click={moves.clear()}>
      <Icon name={icons.eraser}/>"Clear"
    </button>
    if game.puzzle is not none {
      <button disabled={hinting.next is none} on.click={hinting.show_next()}>
        <Icon name={icons.lightbulb}/>"Hint"
      </button>
    }
  </div>
  if game.best_plan is some(best) {
    <button disabled={game.plan.has_same_gutters(best)} on.click={moves.hang_best()}>
      <Icon name={icons.trophy}/>"My best"
    </button>
  }
}

view Supply() {
  live limit = game.town.gutter_limit
  live used = moves.shown.gutters.size
  live par = game.puzzle.map(puzzle => puzzle.par())

  <div class="supply">
    <p>
      <strong>"{@used} of {@limit} lengths used"</strong>
      if @par is some(par) { <span class="muted">"★ Par {par}"</span> }
    </p>
    <div class="lengths" aria-hidden="true">
      for i in 0..@limit {
        <span class.used={i < @used} class.within-par={i < (@par else 0)}></span>
      }
    </div>
  </div>
}

view LabelSwitch() {
  <label>
    <input type="checkbox" role="switch" checked={labels.are_hidden} on.change={labels.toggle()}/>
    "Hide labels"
  </label>
}
