import ./tour { tour }
import ./views/board { Board }

view Page() {
  <main class="game">
    <header>
      <h1>"Gutters for a " <span>"Gray Town"</span></h1>
      <h2>{tour[11].name}</h2>
      <p>{tour[11].advice}</p>
    </header>
    <div class="stage"><Board town={tour[11].town}/></div>
  </main>
}
