// The gutters, and the marks that show what the pointer is about to do to them.
import ../game
import ../geometry { line_between, placed_at, point_of }
import ../moves
import ../pointer

pub view Gutters() {
  // One path for them all makes their joints seamless.
  live outline = moves.shown.gutters.map(gutter => line_between(gutter.from, gutter.to())).join("")

  <path class="shadow" d={@outline}/>
  <path class="rim" d={@outline}/>
  <path class="trough" d={@outline}/>
}

// Draws the middle of a gutter again, so that a crossing doesn't look like a junction.
pub view Bridges() {
  for i, gutter in moves.shown.crossings() key i {
    line = line_between(gutter.from, gutter.to())
    <path class="bridge-rim" d={line} pathLength="10"/>
    <path class="bridge" d={line} pathLength="10"/>
  }
}

pub view PointerMarks() {
  position = pointer.position else return

  if pointer.is_dragging and moves.stroke is some(stroke) {
    tip = point_of(stroke.tip())
    <path class="string" d="M{tip.x} {tip.y}L{position.x} {position.y}"/>
    <circle class="ring" transform={placed_at(stroke.tip())} r="13"/>
  } else if pointer.hovered_gutter is some(gutter) {
    (start, end) = (point_of(gutter.from), point_of(gutter.to()))
    <g class="removal">
      <path class="doomed" d={line_between(gutter.from, gutter.to())}/>
      <path
        class="cross"
        d="M{(start.x + end.x) / 2.0} {(start.y + end.y) / 2.0}m-4-4l8 8m0-8l-8 8"
      />
    </g>
  } else if game.town.site(position.nearest_peg()) == :open {
    <circle class="ring" transform={placed_at(position.nearest_peg())} r="13"/>
  }
}
