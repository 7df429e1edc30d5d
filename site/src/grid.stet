// The hillside is a grid of pegs, and a length of gutter hangs from one peg to a neighbor below it.
import json { Json }

pub const columns = 9
pub const rows = 12

// The clouds rain on row 0, and the last row is the street.
pub const street_row = rows - 1

pub type Column = Int where 0 <= it < columns
pub type Row = Int where 0 <= it < rows

pub data Peg { column: Column, row: Row }
pub Peg is Json

pub fn Peg.new(column: Column, row: Row) -> Peg { Peg { column, row } }

pub const all_pegs: List<Peg> = List.filled_by(rows * columns, i => Peg(i % columns, i / columns))

pub proof fn pegs_are_in_order() {
  claim all_pegs.size == rows * columns
  claim every i, peg in all_pegs { i == peg.row * columns + peg.column }
}

pub table Slope | sideways: Int {
  left          | -1
  down          | 0
  right         | 1
}

pub Slope is Json

// There's no way to write a gutter that's level or climbs, or one that leaves the hill.
pub data Gutter { from: Peg, slope: Slope }
  where from.row < street_row and 0 <= from.column + slope.sideways < columns

pub Gutter is Json

pub fn Gutter.new(column: Column, row: Row, slope: Slope) -> Gutter {
  Gutter { from: Peg(column, row), slope }
}

pub fn Gutter.to(self) -> Peg {
  claim result.row == @from.row + 1
  claim result.column - @from.column == match @slope {
    :left => -1
    :down => 0
    :right => 1
  }

  Peg(@from.column + @slope.sideways, @from.row + 1)
}

// Returns none if the gutter would leave the hill.
pub fn Peg.gutter(self, slope: Slope) -> Gutter? {
  if @row == street_row or not (0 <= @column + slope.sideways < columns) { return none }
  Gutter { from: self, slope }
}
