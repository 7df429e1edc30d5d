import widgets/toasts
import ./game
import ./views/board { Board }
import ./views/panel { Panel }

view Page() {
  <main class="game" on.keydown.escape={game.cancel_stroke()}>
    <header>
      <h1>"Gutters for a Gray Town"</h1>
      <h2>{game.puzzle.name}</h2>
      <p>{game.puzzle.advice}</p>
    </header>
    <div class="stage"><Board/></div>
    <Panel/>
    <toasts.ToastList/>
  </main>
}
