// Turns the pointer's events on the board into moves. A drag hangs gutters, and a click takes one
// down, unless it's on a stream's label, which is then shown at full size. The workshop's other
// tools take the events instead, while one is in hand.
import ./game
import ./geometry { Point, cross_radius, middle_of }
import ./grid { Gutter, Peg }
import ./hinting
import ./labels
import ./mix { Pigment }
import ./moves
import ./notice
import ./toolbox

// A press that never strays further than this in the picture is a click.
const click_slack = 14.0

// A finger may also stray this many pixels of the screen, however small the picture is.
const tap_slack = 12.0

data Press { pointer_id: Int, origin: Point, may_be_double: Bool, is_drag: Bool = false }

var press: Press? = none

// Where the latest press began, if it ended without a drag.
var clicked: Point? = none

pub var position: Point? = none

// The label that a mouse is on, or that a finger last touched.
var pointed_label: Peg? = none

pub live is_dragging = moves.stroke is not none and (@press?.is_drag else false)

pub live enlarged_label = labels.pegs.first_where(peg => peg == @pointed_label)

// The gutter that a click would take down.
pub live hovered_gutter: Gutter? = if @position is some(position)
    and not @is_dragging
    and label_under(position) is none {
  gutter_under(position)
} else {
  none
}

fn point_of(event: PointerEvent) -> Point {
  scale = geometry.width / event.width
  Point { x: event.x * scale, y: event.y * scale }
}

fn label_under(point: Point) -> Peg? {
  if toolbox.is_building { return none }
  labels.pegs.first_where(peg => point.is_on_label_at(peg))
}

// A hint's cross stands for its own gutter, even where another passes under it.
fn gutter_under(point: Point) -> Gutter? {
  marked = hinting.marked_gutters.first_where(
    gutter => point.distance_to(middle_of(gutter)) <= cross_radius
  )
  if marked is none { point.gutter_under(moves.shown.gutters) } else { marked }
}

// A second finger is ignored while the first is drawing.
fn is_another_pointer(event: PointerEvent) -> Bool {
  @press is some(press) and press.pointer_id != event.id
}

pub fn down(event: PointerEvent) {
  if event.button != 0 or is_another_pointer(event) { return }
  origin = point_of(event)
  @press = Press { pointer_id: event.id, origin, may_be_double: allow_for_double_tap.running }
  @pointed_label = label_under(origin)
  if not toolbox.is_building { moves.begin_stroke(starting_peg(origin)) }
}

// The window hears of a press after the board has, and hears of those in a dialog too.
task notice_presses_elsewhere {
  loop {
    await Window.wait_for(["pointerdown"])
    if @press is none { allow_for_double_tap() }
  }
}

action allow_for_double_tap() {
  restart if running

  await sleep(500ms)
}

fn starting_peg(point: Point) -> Peg {
  sources = Pigment.all.map(pigment => game.town.clouds.peg(pigment))
  sources.first_where(peg => point.is_on_cloud_above(peg)) else point.nearest_peg()
}

fn has_strayed(origin: Point, event: PointerEvent) -> Bool {
  distance = origin.distance_to(point_of(event))
  pixels = (distance * event.width / geometry.width).round()
  distance > click_slack and (not event.touch or pixels > tap_slack)
}

pub fn move(event: PointerEvent) {
  if is_another_pointer(event) { return }
  if edit @press is some(press) and not press.is_drag {
    if has_strayed(press.origin, event) {
      press.is_drag = true
      toolbox.hold(starting_peg(press.origin))
    } else if event.touch {
      return  // So far it's a tap where the finger landed.
    }
  }

  point = point_of(event)
  @position = point

  // A press that shakes keeps its label, and a drag doesn't enlarge those that it passes.
  label = label_under(point)
  @pointed_label = if @press is none or label == @pointed_label { label } else { none }

  if @is_dragging and point.is_over(point.nearest_peg()) { moves.aim_stroke(point.nearest_peg()) }
}

pub fn up(event: PointerEvent) {
  if is_another_pointer(event) { return }
  @clicked = none
  released = @press.take() else return
  if toolbox.is_building {
    if released.is_drag {
      toolbox.release_at(point_of(event).nearest_peg())
    } else {
      end_without_drag(released, event)
    }

    return
  }

  if moves.stroke is none { return }
  if released.is_drag {
    moves.aim_stroke(point_of(event).nearest_peg())
    moves.finish_stroke()
  } else {
    moves.cancel_stroke()
    end_without_drag(released, event)
  }
}

// A phone may send no click for a finger that has slipped, so a tap counts as the finger lifts.
// One that follows a press elsewhere waits for its click, which Stet drops if it's a double tap.
fn end_without_drag(released: Press, event: PointerEvent) {
  @clicked = released.origin
  if event.touch and not released.may_be_double { click(event) }
}

// The first half of a double click may remove what was aimed at, and the second mustn't take down
// what lay behind that. If it was a button, such as a town's tile, Stet drops the second click.
pub fn click(event: PointerEvent) {
  point = @clicked.take() else return
  if label_under(point) is not none { return }

  // A phone may count quick taps on neighboring gutters as a double click.
  if event.click_count > 1 and not event.touch { return }
  if toolbox.is_building {
    // A cloud is picked up by any part of it, but may be put down on a peg that it overhangs.
    toolbox.use_at(if toolbox.held is none { starting_peg(point) } else { point.nearest_peg() })
  } else if gutter_under(point) is some(gutter) {
    moves.take_down(gutter)
  } else {
    notice.show("To hang a gutter, drag downhill from a peg.")
  }
}

pub fn cancel(event: PointerEvent) {
  if not is_another_pointer(event) { abandon_press() }
}

// A button that's let go in another window may never be reported.
task abandon_on_blur {
  loop {
    await Window.wait_for(["blur"])
    abandon_press()
  }
}

pub fn abandon_press() {
  @press = none
  toolbox.let_go()
  moves.cancel_stroke()
}

// A finger leaves as soon as it's lifted, which is just when the label can be seen.
pub fn leave(event: PointerEvent) {
  @position = none
  if not (event.touch or event.pen) { close_label() }
}

pub fn close_label() { @pointed_label = none }

// A label that has gone isn't enlarged when it comes back.
task forget_label {
  restart on @enlarged_label

  if @enlarged_label is none { close_label() }
}
