// The controls and figures beside the board.
import ../game

pub view Panel() {
  <section class="panel" aria-label="Orders and controls">
    <Supply/>
  </section>
}

view Supply() {
  live limit = game.puzzle.town.gutter_limit
  live used = game.draft.gutters.size

  <div class="supply">
    <p>
      <strong>"{@used} of {@limit} lengths used"</strong>
      <span class="muted">"★ Par {game.puzzle.par()}"</span>
    </p>
    <div class="lengths" aria-hidden="true">
      for i in 0..@limit {
        <span class.used={i < @used} class.within-par={i < game.puzzle.par()}></span>
      }
    </div>
  </div>
}
