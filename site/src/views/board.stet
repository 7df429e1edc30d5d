// The picture of the town.
import ../game
import ../geometry { height, placed_at, point_of, width }
import ../grid { all_pegs }
import ../hinting
import ../keyboard
import ../mix { Pigment }
import ../moves
import ../pointer
import ../runoff
import ../toolbox
import ../town { Town }
import ../wording
import ./buildings { Chimney, Cloud, Drain, House }
import ./gauges { EnlargedGauge, Gauges }
import ./gutters { Gutters, PointerMarks }
import ./hints { HintCrosses, Hints }
import ./scenery { Scenery }
import ./tools { HouseNames, ToolMarks }
import ./water { Water }

// allow(a11y): what a click does, A, S and D do too.
pub view Board() {
  live town = game.town
  live more_keys: Str = if game.draft is none {
    ""
  } else {
    " 1 to 5 choose a tool, and Enter uses it."
  }

  <svg
    id="board"
    viewBox="0 0 {width} {height}"
    role="application"
    tabindex="0"
    aria-label="The hillside. The arrow keys move between pegs, and A, S and D hang gutters.{@more_keys}"
    on.keydown={keyboard.press(event, keyboard.hillside_commands)}
    on.pointerdown={
      keyboard.put_away()
      pointer.on_down(event)
    }
    on.pointermove={pointer.on_move(event)}
    on.pointerup={pointer.on_up(event)}
    on.click={pointer.on_click(event)}
    on.pointercancel={pointer.on_cancel(event)}
    on.pointerleave={pointer.on_leave(event)}
  >
    <Scenery is_sunny={game.is_won}/>
    for i, chimney in @town.chimneys key i { <Chimney chimney={chimney}/> }
    <Hints/>
    <Gutters/>
    <Pegs town={@town}/>
    <Water/>
    for i, house in @town.houses key i {
      <House house={house} water={runoff.water_at(house.roof)}/>
    }
    for pigment in Pigment.all {
      <Cloud pigment={pigment} peg={@town.clouds.peg(pigment)}/>
    }
    if game.draft is not none { <HouseNames/> }
    <HintCrosses/>
    <Gauges/>
    if toolbox.is_building { <ToolMarks/> } else { <PointerMarks/> }
    <circle
      class="cursor"
      class.in-use={keyboard.is_in_use}
      transform={placed_at(keyboard.cursor)}
      r="19"
    />
  </svg>
  <EnlargedGauge/>
  <p id="cursor-report" class="sr-only" role="status">
    if keyboard.is_in_use {
      {wording.describe(moves.shown, keyboard.cursor, runoff.water_at(keyboard.cursor))}
    }
  </p>
  <p id="hint-report" class="sr-only" role="status">
    if hinting.latest is some(hint) { {wording.advise(hint)} }
  </p>
}

view Pegs(town: Town) {
  for i, peg in all_pegs key i {
    match town.site(peg) {
      :open => <circle class="peg" cx={point_of(peg).x} cy={point_of(peg).y} r="3.5"/>
      :drain => <Drain peg={peg}/>
      :roof | :wall | :chimney => {}
    }
  }
}
