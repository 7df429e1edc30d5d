// Outlines of gutters for the player to trace.
import ../game
import ../geometry { line_between, placed_at }
import ../grid { Peg }

pub view Hints() {
  for i, gutter in game.hints key i {
    if not game.draft.gutters.has(gutter) {
      <path class="outline hint" d={line_between(gutter.from, gutter.to())}/>
    }
  }
  if game.number == 1 and game.draft.gutters.is_empty() and game.hints.is_empty() { <FirstStroke/> }
}

// Acts out a drag from the first town's red cloud to its Bakery.
view FirstStroke() {
  (cloud, bend, roof) = (Peg(1, 0), Peg(2, 1), Peg(2, 5))

  <path class="outline" d={line_between(cloud, bend) + line_between(bend, roof)}/>
  <g transform={placed_at(cloud)}>
    <circle class="finger" r="14"/>
    <text x="60" y="196">"Drag downhill"</text>
  </g>
}
