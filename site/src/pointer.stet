// Turns the pointer's events on the board into moves. A drag hangs gutters, and a click takes one
// down.
import ./game
import ./geometry { Point }
import ./grid { Gutter, Peg }
import ./mix { Pigment }
import ./notice

// A press that never strays further than this is a click.
const click_slack = 14.0

data Press { pointer_id: Int, origin: Point, is_drag: Bool = false }

var press: Press? = none

// Where the latest press began, if it ended without a drag.
var clicked: Point? = none

pub var position: Point? = none

pub live is_dragging = game.stroke is not none and (@press?.is_drag else false)

// The gutter that a click would take down.
pub live hovered_gutter: Gutter? = if @position is some(position) and not @is_dragging {
  position.gutter_under(game.draft.gutters)
} else {
  none
}

fn point_of(event: PointerEvent) -> Point {
  scale = geometry.width / event.width
  Point { x: event.x * scale, y: event.y * scale }
}

// A second finger is ignored while the first is drawing.
fn is_another_pointer(event: PointerEvent) -> Bool {
  @press is some(press) and press.pointer_id != event.id
}

pub fn down(event: PointerEvent) {
  if event.button != 0 or is_another_pointer(event) { return }
  origin = point_of(event)
  @press = Press { pointer_id: event.id, origin }
  game.begin_stroke(starting_peg(origin))
}

fn starting_peg(point: Point) -> Peg {
  sources = Pigment.all.map(pigment => game.puzzle.town.clouds.peg(pigment))
  sources.first_where(peg => point.is_on_cloud_above(peg)) else point.nearest_peg()
}

pub fn move(event: PointerEvent) {
  if is_another_pointer(event) { return }
  point = point_of(event)
  @position = point
  if edit @press is some(press) and press.origin.distance_to(point) > click_slack {
    press.is_drag = true
  }

  if @is_dragging and point.is_over(point.nearest_peg()) { game.aim_stroke(point.nearest_peg()) }
}

pub fn up(event: PointerEvent) {
  if is_another_pointer(event) { return }
  @clicked = none
  released = @press.take() else return
  if game.stroke is none { return }
  if released.is_drag {
    game.aim_stroke(point_of(event).nearest_peg())
    game.finish_stroke()
  } else {
    game.cancel_stroke()
    @clicked = released.origin
  }
}

// The first half of a double click may remove what was aimed at, and the second mustn't take down
// what lay behind that. If it was a button, such as a town's tile, Stet drops the second click.
pub fn click(event: PointerEvent) {
  point = @clicked.take() else return

  // A phone may count quick taps on neighboring gutters as a double click.
  if event.click_count > 1 and not event.touch { return }
  if point.gutter_under(game.draft.gutters) is some(gutter) {
    game.take_down(gutter)
  } else {
    notice.show("To hang a gutter, drag downhill from a peg.")
  }
}

pub fn cancel(event: PointerEvent) {
  if not is_another_pointer(event) { abandon_press() }
}

// A button that's let go in another window may never be reported.
task abandon_on_blur {
  loop {
    await Window.wait_for(["blur"])
    abandon_press()
  }
}

fn abandon_press() {
  @press = none
  game.cancel_stroke()
}

pub fn leave() { @position = none }
