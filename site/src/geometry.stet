// Where the grid lies in the picture.
import ./grid { Peg }

pub const width = 760.0
pub const height = 730.0

const left_margin = 60.0
const top_margin = 100.0
const column_width = 80.0
const row_height = 54.0

pub data Point { x: F64, y: F64 }

pub fn point_of(peg: Peg) -> Point {
  Point {
    x: left_margin + column_width * F64(peg.column),
    y: top_margin + row_height * F64(peg.row),
  }
}

// An SVG transform that puts a drawing's origin on the peg.
pub fn placed_at(peg: Peg) -> Text {
  point = point_of(peg)
  "translate({point.x} {point.y})"
}
