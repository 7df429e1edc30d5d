// The picture of the town.
import ../geometry { height, point_of, width }
import ../grid { Peg, all_pegs }
import ../mix { Pigment }
import ../town { Town }
import ./buildings { Chimney, Cloud, Drain, House }
import ../game
import ../pointer
import ./gauges { Gauges }
import ./gutters { Gutters, PointerMarks }
import ./hints { Hints }
import ./scenery { Scenery }
import ./water { Water }

pub view Board() {
  live town = game.puzzle.town

  <svg
    id="board"
    viewBox="0 0 {width} {height}"
    role="img"
    aria-label="The hillside"
    on.pointerdown={pointer.down(event)}
    on.pointermove={pointer.move(event)}
    on.pointerup={pointer.up(event)}
    on.pointercancel={pointer.cancel(event)}
    on.pointerleave={pointer.leave()}
  >
    <Scenery is_sunny={game.is_won}/>
    for i, chimney in @town.chimneys key i { <Chimney chimney={chimney}/> }
    <Hints/>
    <Gutters/>
    <Pegs town={@town}/>
    <Water/>
    for i, house in @town.houses key i { <House house={house} water={game.water_at(house.roof)}/> }
    for pigment in Pigment.all {
      <Cloud pigment={pigment} peg={Peg(@town.clouds.column(pigment), 0)}/>
    }
    <Gauges/>
    <PointerMarks/>
  </svg>
}

view Pegs(town: Town) {
  for i, peg in all_pegs key i {
    match town.site(peg) {
      :open => <circle class="peg" cx={point_of(peg).x} cy={point_of(peg).y} r="3.5"/>
      :drain => <Drain peg={peg}/>
      :roof | :wall | :chimney => {}
    }
  }
}
