// A dialog for choosing a town, in which those that have been solved are in color.
import widgets/dialog
import ../atlas { TownNumber }
import ../game
import ../mix { Mix }
import ../paint { color_of }
import ../progress

// A tile has to invent its town, so a map of hundreds would take seconds to open.
const towns_per_sheet = 20

pub view TownMap(on.close) {
  live towns = atlas.known_towns(progress.visited() + [game.number], progress.solved())
  live last_sheet = (@towns.size - 1) / towns_per_sheet
  var sheet = @towns.count(number => number < game.number) / towns_per_sheet

  <dialog.Dialog class="wide-dialog" aria-label="Towns" on.close={on.close()}>
    <header class="dialog-header">
      <h2>"Towns"</h2>
      <button on.click={on.close()}>"Close"</button>
    </header>
    if @last_sheet > 0 {
      <div class="sheets">
        <button disabled={@sheet == 0} on.click={@sheet -= 1}>"Earlier towns"</button>
        <button disabled={@sheet >= @last_sheet} on.click={@sheet += 1}>"Later towns"</button>
      </div>
    }
    <div class="tiles">
      for i, number in @towns key number {
        if i / towns_per_sheet != @sheet { continue }
        <Tile
          number={number}
          on.choose={
            if number != game.number { game.travel_to(number) }
            on.close()
          }
        />
      }
    </div>
  </dialog.Dialog>
}

view Tile(number: TownNumber, on.choose) {
  live puzzle = atlas.puzzle_at(number)
  live best = progress.best_in(number)
  live left = 70 - 13 * @puzzle.town.houses.size

  <button
    class="plain tile"
    class.solved={@best is not none}
    aria-current={number == game.number}
    autofocus={number == game.number}
    on.click={on.choose()}
  >
    <svg viewBox="0 0 140 52" aria-hidden="true">
      <path class="hill" d="M0 42Q70 20 140 36V52H0Z"/>
      for i, house in @puzzle.town.houses key i {
        water: Mix = if @best is none { Mix {} } else { house.order.recipe }
        <g transform="translate({@left + 26 * i} {14 + i % 2 * 7})">
          <path class="wall" fill="{color_of(water)}" d="M3 9H23V25H3Z"/>
          <path fill="#575c68" d="M1 10L5 1H21L25 10ZM10 25V16h6v9Z"/>
        </g>
      }
    </svg>
    <strong>"{number}. {@puzzle.name}"</strong>
    match @best {
      none => <small>"Still gray"</small>
      some(best) if best <= @puzzle.par() => <small class="starred">"★ Solved in {best}"</small>
      some(best) => <small>"Solved in {best}, par {@puzzle.par()}"</small>
    }
  </button>
}
