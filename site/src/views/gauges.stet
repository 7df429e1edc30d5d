// Labels that say how many buckets of each color a stream holds, wherever that changes.
import ../game
import ../geometry { column_width, placed_at }
import ../grid { Peg }
import ../streams { changes_in }
import ../weather
import ../wording

pub view Gauges() {
  for peg in changes_in(game.streams) key placed_at(peg) {
    if weather.has_reached(peg) and not game.puzzle.town.collects_at(peg) { <Gauge peg={peg}/> }
  }
}

view Gauge(peg: Peg) {
  live water = game.rainfall.at(peg)
  live cells = @water.pigments().map(pigment => (pigment, wording.buckets(@water.amount(pigment))))
  live cell_width = 13 + 10 * (@cells.map(((_, label)) => label.char_count()).max() else 0)
  live width = @cell_width * @cells.size
  live frame_width = @width + 4

  // A long gauge shrinks to fit its column, or it would cover its neighbor's figures.
  live scale = min(1.0, (column_width - 1.0) / F64(@frame_width))

  <g class="gauge" transform="{placed_at(peg)} scale({@scale}) translate({-@width / 2} -11)">
    <rect class="frame" x="-2" y="-2" width={@frame_width} height="26" rx="7"/>
    for i, (pigment, label) in @cells key i {
      <g class={pigment.name} transform="translate({@cell_width * i} 0)">
        <rect width={@cell_width} height="22" rx="5"/>
        <text x={F64(@cell_width) / 2.0} y="11.5">{label}</text>
      </g>
    }
  </g>
}
