// The page as a whole.
import icons { Icon }
import widgets/dialog
import widgets/toasts

// Tasks start in the order of the imports, and the saves are checked before a link adds to them.
import ./saves/alerts
import ./game
import ./keyboard
import ./link { BrowserCopier, Copier }
import ./other_tabs
import ./pointer
import ./views/board { Board }
import ./views/help { Help }
import ./views/panel { Panel }
import ./views/town_map { TownMap }

with Copier = BrowserCopier {}

view Page() {
  var shows_map = false
  var shows_help = false

  <main
    class="game"
    on.keydown={keyboard.press(event, keyboard.page_commands)}
    on.keydown.escape={pointer.abandon_press()}
  >
    <header>
      <div class="masthead">
        <h1>"Gutters for a Gray Town"</h1>
        <button class="ghost" on.click={@shows_map = true}><Icon name={icons.map}/>"Towns"</button>
        <button class="ghost icon" aria-label="How to play" on.click={@shows_help = true}>
          <Icon name={icons.circle_question_mark}/>
        </button>
      </div>
      if game.puzzle is some(puzzle) {
        <h2>{puzzle.name}</h2>
        <p>{puzzle.advice}</p>
      } else {
        <h2>"Workshop"</h2>
        <p>"Build a town, solve it yourself, and press Finish."</p>
      }
    </header>
    <div class="stage"><Board/></div>
    <Panel/>
    if @shows_map { <TownMap on.close={@shows_map = false}/> }
    if @shows_help { <Help on.close={@shows_help = false}/> }
    <dialog.ConfirmDialog/>
    <toasts.ToastList/>
  </main>
}
