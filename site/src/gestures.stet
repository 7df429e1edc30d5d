// What the pointer's gestures do. A drag hangs gutters and a click takes one down, unless the maker
// has a tool in hand that builds.
import ./game
import ./geometry { Point, cross_radius, middle_of }
import ./grid { Gutter, Peg }
import ./hinting
import ./labels { label_under }
import ./mix { Pigment }
import ./moves
import ./notice
import ./toolbox

// A drag is a `press`, a `pull`, any number of `drag`s and a `drop`. Any other press ends in a
// `lift`, and then in a `click`, unless it was the second of a double click.
pub type Gesture =
  | press(Point)
  | pull(from: Point)
  | drag(Point)
  | drop(Point)
  | lift
  | click(Point)

pub fn perform(gesture: Gesture) {
  if toolbox.is_building { build(gesture) } else { work_on_gutters(gesture) }
}

fn work_on_gutters(gesture: Gesture) {
  match gesture {
    :press(point) => moves.begin_stroke(starting_peg(point))
    :pull(_) => {}
    :drag(point) => if point.is_over(point.nearest_peg()) { moves.aim_stroke(point.nearest_peg()) }
    :drop(point) => {
      moves.aim_stroke(point.nearest_peg())
      moves.finish_stroke()
    }
    :lift => moves.cancel_stroke()
    :click(point) => if gutter_clicked_at(point) is some(gutter) {
      moves.take_down(gutter)
    } else if label_under(point) is none {
      notice.show("To hang a gutter, drag downhill from a peg.")
    }
  }
}

fn build(gesture: Gesture) {
  match gesture {
    :press(_) | :drag(_) | :lift => {}
    :pull(from) => toolbox.hold(starting_peg(from))
    :drop(point) => toolbox.release_at(point.nearest_peg())
    // A cloud is picked up by any part of it, but may be put down on a peg that it overhangs.
    :click(point) =>
      toolbox.use_at(if toolbox.held is none { starting_peg(point) } else { point.nearest_peg() })
  }
}

// A press that has lost its stroke, as by a change of town, does nothing when it's released.
pub live is_called_off = moves.stroke is none and not toolbox.is_building

pub fn abandon() {
  toolbox.let_go()
  moves.cancel_stroke()
}

fn starting_peg(point: Point) -> Peg {
  sources = Pigment.all.map(pigment => game.town.clouds.peg(pigment))
  sources.first_where(peg => point.is_on_cloud_above(peg)) else point.nearest_peg()
}

// A label hides what's under it. A hint's cross stands for its own gutter, even where another
// passes under it.
pub fn gutter_clicked_at(point: Point) -> Gutter? {
  if label_under(point) is not none { return none }
  marked = hinting.marked_gutters.first_where(
    gutter => point.distance_to(middle_of(gutter)) <= cross_radius
  )
  if marked is none { point.gutter_under(moves.shown.gutters) } else { marked }
}
