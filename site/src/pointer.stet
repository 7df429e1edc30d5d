// Turns the browser's pointer events on the board into gestures, and points at the labels.
import ./geometry { Point }
import ./gestures { perform }
import ./grid { Gutter }
import ./labels
import ./moves

// A press that never strays further than this in the picture is a click.
const click_slack = 14.0

// A finger may also stray this many pixels of the screen, however small the picture is.
const tap_slack = 12.0

data Press { pointer_id: Int, origin: Point, clicks_on_lifting: Bool, is_drag: Bool = false }

var press: Press? = none

// Where the latest press began, while it waits for the browser's click.
var awaited_click: Point? = none

pub var position: Point? = none

pub live is_dragging = moves.stroke is not none and (@press?.is_drag else false)

// The gutter that a click would take down.
pub live hovered_gutter: Gutter? = if @position is some(position) and not @is_dragging {
  gestures.gutter_clicked_at(position)
} else {
  none
}

pub fn on_down(event: PointerEvent) {
  if event.button != 0 or is_another_pointer(event) { return }
  origin = point_in_picture(event)

  // A phone may send no click for a finger that has slipped, so a tap doesn't wait for one. But
  // just after a press elsewhere, such as on a town's tile, it may be half of a double tap. Then it
  // does wait, since Stet drops the click if so.
  clicks_on_lifting = event.touch and not time_double_tap.running
  @press = Press { pointer_id: event.id, origin, clicks_on_lifting }
  labels.enlarge_at(origin)
  perform(:press(origin))
}

pub fn on_move(event: PointerEvent) {
  if is_another_pointer(event) { return }
  if edit @press is some(press) and not press.is_drag {
    if has_strayed(press.origin, event) {
      press.is_drag = true
      perform(:pull(press.origin))
    } else if event.touch {
      return  // So far it's a tap where the finger landed.
    }
  }

  point = point_in_picture(event)
  @position = point

  // A press that shakes keeps its label, and a drag doesn't enlarge those that it passes.
  if @press is none { labels.enlarge_at(point) } else { labels.close_unless_at(point) }
  if @press?.is_drag else false { perform(:drag(point)) }
}

pub fn on_up(event: PointerEvent) {
  if is_another_pointer(event) { return }
  @awaited_click = none
  released = @press.take() else return
  if gestures.is_called_off { return }
  if released.is_drag { return perform(:drop(point_in_picture(event))) }
  perform(:lift)
  if released.clicks_on_lifting {
    perform(:click(released.origin))
  } else {
    @awaited_click = released.origin
  }
}

// The first half of a double click may remove what was aimed at, and the second mustn't take down
// what lay behind that. But a phone may count quick taps on neighboring gutters as a double click.
pub fn on_click(event: PointerEvent) {
  point = @awaited_click.take() else return
  if event.click_count <= 1 or event.touch { perform(:click(point)) }
}

pub fn on_cancel(event: PointerEvent) {
  if not is_another_pointer(event) { abandon_press() }
}

// A finger leaves as soon as it's lifted, which is just when the label can be seen.
pub fn on_leave(event: PointerEvent) {
  @position = none
  if not (event.touch or event.pen) { labels.close() }
}

pub fn abandon_press() {
  @press = none
  gestures.abandon()
}

// A button that's let go in another window may never be reported.
task abandon_on_blur {
  loop {
    await Window.wait_for(["blur"])
    abandon_press()
  }
}

// The window hears of a press after the board has, and hears of those in a dialog too.
task notice_presses_elsewhere {
  loop {
    await Window.wait_for(["pointerdown"])
    if @press is none { time_double_tap() }
  }
}

// This runs for as long as a second tap could make a double one.
action time_double_tap() {
  restart if running

  await sleep(500ms)
}

// A second finger is ignored while the first is drawing.
fn is_another_pointer(event: PointerEvent) -> Bool {
  @press is some(press) and press.pointer_id != event.id
}

fn point_in_picture(event: PointerEvent) -> Point {
  scale = geometry.width / event.width
  Point { x: event.x * scale, y: event.y * scale }
}

fn has_strayed(origin: Point, event: PointerEvent) -> Bool {
  distance = origin.distance_to(point_in_picture(event))
  pixels = (distance * event.width / geometry.width).round()
  distance > click_slack and (not event.touch or pixels > tap_slack)
}
