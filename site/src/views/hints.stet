// Outlines of gutters for the player to trace, and marks on those to take down.
import ../game
import ../geometry { cross_radius, line_between, middle_of, placed_at }
import ../grid { Peg }
import ../hinting
import ../moves

// These go under the gutters. A mark is a glow along the whole length, since two gutters that cross
// have the same middle.
pub view Hints() {
  for i, hint in hinting.shown key i {
    match hint {
      :hang(gutter) => if not moves.shown.gutters.has(gutter) {
        <path class="outline hint" d={line_between(gutter.from, gutter.to())}/>
      }
      :take_down(gutter) => <path class="unwanted" d={line_between(gutter.from, gutter.to())}/>
    }
  }
  if game.place == :numbered(1) and moves.shown.gutters.is_empty() and hinting.shown.is_empty() {
    <FirstStroke/>
  }
}

// These go over the gutters and their water.
pub view HintCrosses() {
  for i, gutter in hinting.marked_gutters key i {
    middle = middle_of(gutter)
    <g class="strike" transform="translate({middle.x} {middle.y})">
      <circle r={cross_radius}/>
      <path d="M-5-5l10 10m0-10l-10 10"/>
    </g>
  }
}

// Acts out one length from the first town's red cloud, and the rain falling from there to its
// Bakery.
view FirstStroke() {
  (cloud, bend, roof) = (Peg(1, 0), Peg(2, 1), Peg(2, 5))

  <path class="outline" d={line_between(cloud, bend)}/>
  <path class="fall red" d={line_between(bend, roof)}/>
  <g transform={placed_at(cloud)}>
    <circle class="finger" r="14"/>
    // In any font, the words fit between that fall and the yellow cloud's rain.
    <text x="160" y="40" textLength="128" lengthAdjust="spacingAndGlyphs">"Drag downhill"</text>
  </g>
}
