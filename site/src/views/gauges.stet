// Labels that say how many buckets of each color a stream holds, wherever that changes.
import widgets/floating
import ../geometry { column_width, placed_at }
import ../grid { Peg }
import ../labels
import ../runoff
import ../wording
import ./shapes { PigmentIcon, PigmentShape }

pub view Gauges() {
  for peg in labels.pegs key placed_at(peg) { <Gauge peg={peg}/> }
}

view Gauge(peg: Peg) {
  live water = runoff.rainfall.at(peg)
  live cells = @water.pigments().map(pigment => (pigment, wording.buckets(@water.amount(pigment))))
  live cell_width = 13 + 10 * (@cells.map(((_, label)) => label.char_count()).max() else 0)
  live width = @cell_width * @cells.size
  live frame_width = @width + 4

  // A long gauge shrinks to fit its column, or it would cover its neighbor's figures.
  live scale = min(1.0, (column_width - 1.0) / F64(@frame_width))

  <g class="gauge" class.chosen={labels.enlarged == peg} transform={placed_at(peg)}>
    <g transform="translate(0 -7) scale({@scale}) translate({-@width / 2} 2)">
      <rect class="frame" x="-2" y="-2" width={@frame_width} height="26" rx="7"/>
      for i, (pigment, label) in @cells key i {
        <g class={pigment.name} transform="translate({@cell_width * i} 0)">
          <rect width={@cell_width} height="22" rx="5"/>
          <text x={F64(@cell_width) / 2.0} y="11.5">{label}</text>
        </g>
      }
    </g>
    // The shapes sit on top, where they take no room from the figures and needn't shrink with them.
    for i, (pigment, _) in @cells key i {
      middle = F64(@cell_width) * (F64(i) + 0.5) - F64(@width) / 2.0
      <PigmentShape pigment={pigment} x={middle * @scale} y={-10.5} scale={0.55}/>
    }
  </g>
}

// The gap keeps it clear of the finger.
const above_gauge = floating.Placement { side: :top, align: :center, gap: 12 }

pub view EnlargedGauge() {
  peg = labels.enlarged else return
  water = runoff.rainfall.at(peg)

  <floating.Panel
    id="enlarged"
    key={placed_at(peg)}
    anchor={:element(".gauge.chosen")}
    placement={above_gauge}
  >
    // A tap puts it away, and doesn't reach the gutters that it hides.
    <button class="plain amounts" on.click={labels.close()}>
      for pigment in water.pigments() {
        <span class={pigment.name}>
          <PigmentIcon pigment={pigment}/>
          <strong>"{wording.buckets(water.amount(pigment))} {pigment.name}"</strong>
        </span>
      }
    </button>
  </floating.Panel>
}
