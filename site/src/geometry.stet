// Where the grid lies in the picture.
import ./grid { Gutter, Peg, columns, rows }

pub const width = 760.0
pub const height = 730.0

const left_margin = 60.0
const top_margin = 100.0
pub const column_width = 80.0
const row_height = 54.0

// A click this close to the middle line of a gutter is on it.
const gutter_reach = 18.0

// The radius of the cross that a hint puts on a gutter.
pub const cross_radius = 13.0

// A label is read from this far above or below its peg. That leaves room for a finger to miss it a
// little, and leaves the middle of every gutter free to be clicked.
const label_reach = 20.0

pub data Point { x: F64, y: F64 }

pub fn point_of(peg: Peg) -> Point {
  Point {
    x: left_margin + column_width * F64(peg.column),
    y: top_margin + row_height * F64(peg.row),
  }
}

pub fn middle_of(gutter: Gutter) -> Point {
  (start, end) = (point_of(gutter.from), point_of(gutter.to()))
  Point { x: (start.x + end.x) / 2.0, y: (start.y + end.y) / 2.0 }
}

// An SVG transform that puts a drawing's origin on the peg.
pub fn placed_at(peg: Peg) -> Text {
  point = point_of(peg)
  "translate({point.x} {point.y})"
}

// An SVG path from one peg to another.
pub fn line_between(from: Peg, to: Peg) -> Text {
  (start, end) = (point_of(from), point_of(to))
  "M{start.x.to_fixed(0)} {start.y.to_fixed(0)}L{end.x.to_fixed(0)} {end.y.to_fixed(0)}"
}

pub fn Point.distance_to(self, other: Point) -> F64 { (@x - other.x).hypot(@y - other.y) }

pub fn Point.nearest_peg(self) -> Peg {
  column = ((@x - left_margin) / column_width).round().to_int_clamped(0, columns - 1)
  row = ((@y - top_margin) / row_height).round().to_int_clamped(0, rows - 1)
  Peg(column, row)
}

// A diagonal stroke passes halfway between two other pegs, and mustn't catch on them.
pub fn Point.is_over(self, peg: Peg) -> Bool {
  center = point_of(peg)
  ((@x - center.x) / column_width).hypot((@y - center.y) / row_height) < 0.44
}

// A cloud is wider than a column, so its edges are nearer to the pegs on either side of its own.
pub fn Point.is_on_cloud_above(self, peg: Peg) -> Bool {
  center = point_of(peg)
  (@x - center.x).abs() < 56.0 and @y < center.y - 20.0
}

pub fn Point.is_on_label_at(self, peg: Peg) -> Bool {
  center = point_of(peg)
  (@x - center.x).abs() <= column_width / 2.0 and (@y - center.y).abs() <= label_reach
}

pub fn Point.gutter_under(self, gutters: [Gutter]) -> Gutter? {
  nearest = try gutters.min_by(gutter => @distance_to_gutter(gutter))
  if @distance_to_gutter(nearest) <= gutter_reach { nearest } else { none }
}

fn Point.distance_to_gutter(self, gutter: Gutter) -> F64 {
  (start, end) = (point_of(gutter.from), point_of(gutter.to()))
  (run, drop) = (end.x - start.x, end.y - start.y)
  projected = ((@x - start.x) * run + (@y - start.y) * drop) / (run * run + drop * drop)
  along = projected.clamp(0.0, 1.0)
  @distance_to(Point { x: start.x + run * along, y: start.y + drop * along })
}
