// A dialog for choosing a town, in which those that have been solved are in color.
import widgets/dialog
import ../atlas { TownNumber }
import ../game
import ../mix { Mix }
import ../paint { color_of }
import ../place { Place }
import ../progress

// A tile has to invent its town, so a map of hundreds would take seconds to open.
const towns_per_sheet = 20

pub view TownMap(on.close) {
  live current: TownNumber = if game.place is :numbered(number) { number } else { 1 }
  live towns = atlas.known_towns(progress.visited() + [@current], progress.solved())
  live last_sheet = (@towns.size - 1) / towns_per_sheet
  var sheet = @towns.count(number => number < @current) / towns_per_sheet

  fn choose(place: Place) {
    if place != game.place { game.travel_to(place) }
    on.close()
  }

  <dialog.Dialog class="wide-dialog" aria-label="Towns" on.close={on.close()}>
    <header class="dialog-header">
      <h2>"Towns"</h2>
      <button on.click={on.close()}>"Close"</button>
    </header>
    if @last_sheet > 0 {
      <div class="sheets">
        <button disabled={@sheet == 0} on.click={@sheet -= 1}>"Earlier towns"</button>
        <button disabled={@sheet >= @last_sheet} on.click={@sheet += 1}>"Later towns"</button>
      </div>
    }
    <div class="tiles">
      for i, number in @towns key number {
        if i / towns_per_sheet != @sheet { continue }
        <Tile place={:numbered(number)} on.choose={choose(:numbered(number))}/>
      }
    </div>
  </dialog.Dialog>
}

view Tile(place: Place, on.choose) {
  live puzzle = place.puzzle()
  live best = progress.best_in(place)
  live left = 70 - 13 * @puzzle.town.houses.size

  <button
    class="plain tile"
    class.solved={@best is not none}
    aria-current={place == game.place}
    autofocus={place == game.place}
    on.click={on.choose()}
  >
    <svg viewBox="0 0 140 52" aria-hidden="true">
      <path class="hill" d="M0 42Q70 20 140 36V52H0Z"/>
      for i, house in @puzzle.town.houses key i {
        water: Mix = if @best is none { Mix {} } else { house.order.recipe }
        <g transform="translate({@left + 26 * i} {14 + i % 2 * 7})">
          <path class="wall" fill="{color_of(water)}" d="M3 9H23V25H3Z"/>
          <path fill="#575c68" d="M1 10L5 1H21L25 10ZM10 25V16h6v9Z"/>
        </g>
      }
    </svg>
    <strong>
      if place is :numbered(number) { "{number}. {@puzzle.name}" } else { {@puzzle.name} }
    </strong>
    match @best {
      none => <small>"Still gray"</small>
      some(best) if best <= @puzzle.par() => <small class="starred">"★ Solved in {best}"</small>
      some(best) => <small>"Solved in {best}, par {@puzzle.par()}"</small>
    }
  </button>
}
