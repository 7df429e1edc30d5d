// The things that a town is made of. Each is drawn around the peg where it meets the water.
import ../geometry { placed_at, point_of }
import ../grid { Peg }
import ../mix { Mix, Pigment, buckets_per_cloud }
import ../order { Recipe, Verdict }
import ../paint { color_of }
import ../town
import ./shapes { PigmentShape }

pub view Cloud(pigment: Pigment, peg: Peg) {
  <g class="cloud {pigment.name}" transform={placed_at(peg)}>
    <g class="puff">
      <path d="M-36-26a18 18 0 0 1-3-35a22 22 0 0 1 36-17a19 19 0 0 1 33 11a21 21 0 0 1 6 41Z"/>
      <path class="gleam" d="M-30-62a14 14 0 0 1 14-13"/>
      <PigmentShape pigment={pigment} x={14.0} y={-48.0} scale={0.85}/>
      <text x="-14" y="-50">"{buckets_per_cloud}"</text>
    </g>
    <path class="drips" d="M-16-19v5M0-19v8M16-19v5"/>
  </g>
}

pub view House(house: town.House, water: Mix) {
  live verdict = house.order.judge(water)

  <g class="house {@verdict.name}" data-name={house.name} transform={placed_at(house.roof)}>
    <rect class="wall" x="-29" y="30" width="58" height="45"/>
    <rect class="paint" fill="{color_of(water)}" x="-28" y="31" width="56" height="43"/>
    <path class="door" fill="{color_of(house.order.recipe)}" d="M-21 75V53a9 9 0 0 1 18 0V75Z"/>
    <path class="window" d="M6 44h16v16H6ZM14 44v16M6 52h16"/>
    <path class="roof" d="M-36 33L-24 9H24L36 33Z"/>
    <path class="funnel" d="M-14-5H14L5 9H-5Z"/>
    <text class="minimum" y="22">"{house.order.minimum}+"</text>
    match house.order.recipe.pigments() {
      [only] => <PureSign pigment={only}/>
      else => <BlendSign recipe={house.order.recipe}/>
    }
    if mark_for(@verdict) is some(mark) {
      <g transform="translate(31 7)">
        <g class="mark" key={@verdict.name}><circle r="12"/><path d={mark}/></g>
      </g>
    }
  </g>
}

// These are a cross, an exclamation mark and a tick.
table mark_for(verdict: Verdict) -> Str? {
  :dry        => none
  :wrong_mix  => "M-4-4l8 8m0-8l-8 8"
  :too_little => "M0-6v6M0 5.5v.1"
  :satisfied  => "M-5 0l3.5 4l6.5-8"
}

view PureSign(pigment: Pigment) {
  <g class="sign pure {pigment.name}" transform="translate(0 86)">
    <rect x="-40" y="-14" width="80" height="28" rx="14"/>
    <PigmentShape pigment={pigment} x={-24.0} y={1.0} scale={0.65}/>
    <text x="10" y="-2">"pure"</text>
  </g>
}

view BlendSign(recipe: Recipe) {
  live pigments = recipe.pigments()
  live width = 30 * @pigments.size + 8

  <g class="sign" transform="translate({-@width / 2} 86)">
    <rect y="-19" width={@width} height="35" rx="8"/>
    for i, pigment in @pigments key i {
      <g class={pigment.name} transform="translate({19 + 30 * i} 0)">
        <PigmentShape pigment={pigment}/>
        <text>"{recipe.amount(pigment)}"</text>
      </g>
    }
  </g>
}

pub view Chimney(chimney: town.Chimney) {
  live top = Peg(chimney.column, chimney.top)
  live base = point_of(chimney.drain()).y - point_of(@top).y - 4.0

  <g class="chimney" transform={placed_at(@top)}>
    <circle class="smoke" cy="-20" r="7"/>
    <circle class="smoke later" cy="-20" r="7"/>
    <path class="shaft" d="M-14-4H14L19 {@base}H-19Z"/>
    <path class="bricks" d="M-6 8V{@base}M6 17V{@base}"/>
    <rect class="cap" x="-19" y="-13" width="38" height="11" rx="2"/>
  </g>
}

pub view Drain(peg: Peg) {
  <g class="drain" transform={placed_at(peg)}>
    <rect x="-22" y="-6" width="44" height="15" rx="5"/>
    <path d="M-14-1v5M-7-1v5M0-1v5M7-1v5M14-1v5"/>
  </g>
}
