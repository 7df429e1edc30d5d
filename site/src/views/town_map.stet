// A dialog for choosing a town, in which those that have been solved are in color.
import icons { Icon }
import widgets/dialog
import ../atlas { TownNumber }
import ../game
import ../made_town { MadeTown }
import ../mix { Mix }
import ../paint { color_of }
import ../place { Place }
import ../saves/progress
import ../town_code { code_of }
import ../travel
import ./sharing { CopyLink }

// A tile has to invent its town, so a map of hundreds would take seconds to open.
const towns_per_sheet = 20

pub view TownMap(on.close) {
  live current: TownNumber = if game.place is :numbered(number) { number } else { 1 }
  live towns = atlas.known_towns(progress.visited() + [@current], progress.solved())
  live last_sheet = (@towns.size - 1) / towns_per_sheet
  var sheet = @towns.count(number => number < @current) / towns_per_sheet

  fn choose(place: Place) {
    if place != game.place { travel.go_to(place) }
    on.close()
  }

  <dialog.Dialog class="wide-dialog" aria-label="Towns" on.close={on.close()}>
    <header class="dialog-header">
      <h2>"Towns"</h2>
      <div class="row">
        <button on.click={choose(:workshop)}><Icon name={icons.hammer}/>"Make a town"</button>
        <button on.click={on.close()}>"Close"</button>
      </div>
    </header>
    if @last_sheet > 0 {
      <div class="sheets">
        <button disabled={@sheet == 0} on.click={@sheet -= 1}>"Earlier towns"</button>
        <button disabled={@sheet >= @last_sheet} on.click={@sheet += 1}>"Later towns"</button>
      </div>
    }
    <div class="tiles">
      for i, number in @towns key number {
        if i / towns_per_sheet != @sheet { continue }
        <Tile place={:numbered(number)} on.choose={choose(:numbered(number))}/>
      }
    </div>
    <section class="made" aria-label="Made towns" tabindex="-1">
      <h3>"Made towns"</h3>
      if progress.made_towns.is_empty() {
        <p class="muted">"Towns that you make, or open from a link, are kept here."</p>
      }
      <div class="tiles">
        for made in progress.made_towns key code_of(made) {
          <MadeTile made={made} on.choose={choose(:made(made))}/>
        }
      </div>
    </section>
  </dialog.Dialog>
}

view MadeTile(made: MadeTown, on.choose) {
  live name = made.puzzle.name

  action ask_to_remove() {
    skip if running

    detail = "Your gutters and your score there go with it."
    if await dialog.confirm(
      "Remove {@name}?",
      detail: detail,
      accept: "Remove",
      is_destructive: true,
    ) {
      travel.remove_town(made)
    }
  }

  <div class="made-town">
    <Tile place={:made(made)} on.choose={on.choose()}/>
    <CopyLink made={made} class="ghost small" aria-label="Copy link to {@name}"/>
    <button class="ghost small icon" aria-label="Remove {@name}" on.click={ask_to_remove()}>
      <Icon name={icons.trash_2}/>
    </button>
  </div>
}

view Tile(place: Place, on.choose) {
  live puzzle = place.puzzle() else panic("the workshop has no tile")
  live best = progress.score_in(place)
  live left = 70 - 13 * @puzzle.town.houses.size

  <button
    class="plain tile"
    class.solved={@best is not none}
    aria-current={place == game.place}
    autofocus={place == game.place}
    on.click={on.choose()}
  >
    <svg viewBox="0 0 140 52" aria-hidden="true">
      <path class="hill" d="M0 42Q70 20 140 36V52H0Z"/>
      for i, house in @puzzle.town.houses key i {
        water: Mix = if @best is none { Mix {} } else { house.order.recipe }
        <g transform="translate({@left + 26 * i} {14 + i % 2 * 7})">
          <path class="wall" fill="{color_of(water)}" d="M3 9H23V25H3Z"/>
          <path fill="#575c68" d="M1 10L5 1H21L25 10ZM10 25V16h6v9Z"/>
        </g>
      }
    </svg>
    <strong>
      if place is :numbered(number) { "{number}. {@puzzle.name}" } else { {@puzzle.name} }
    </strong>
    match @best {
      none => <small>"Still gray"</small>
      some(best) if best <= @puzzle.par() => <small class="starred">"★ Solved in {best}"</small>
      some(best) => <small>"Solved in {best}, par {@puzzle.par()}"</small>
    }
  </button>
}
