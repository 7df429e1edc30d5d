// The picture of the town.
import ../geometry { height, point_of, width }
import ../grid { Peg, all_pegs }
import ../mix { Pigment }
import ../town { Town }
import ./buildings { Chimney, Cloud, Drain, House }
import ./scenery { Scenery }

pub view Board(town: Town) {
  <svg id="board" viewBox="0 0 {width} {height}" role="img" aria-label="The hillside">
    <Scenery is_sunny={false}/>
    for i, chimney in town.chimneys key i { <Chimney chimney={chimney}/> }
    <Pegs town={town}/>
    for i, house in town.houses key i { <House house={house}/> }
    for pigment in Pigment.all {
      <Cloud pigment={pigment} peg={Peg(town.clouds.column(pigment), 0)}/>
    }
  </svg>
}

view Pegs(town: Town) {
  for i, peg in all_pegs key i {
    match town.site(peg) {
      :open => <circle class="peg" cx={point_of(peg).x} cy={point_of(peg).y} r="3.5"/>
      :drain => <Drain peg={peg}/>
      :roof | :wall | :chimney => {}
    }
  }
}
