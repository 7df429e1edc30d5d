// Works out where the rain goes. Pigments don't affect each other's paths, so each cloud's rain is
// followed down the hill by itself, a row at a time.
import ./grid { Column, Peg, Row, Slope, all_pegs, columns, rows, street_row }
import ./mix { Mix, Pigment, drops_per_cloud }
import ./plan { Plan }
import ./spout { Outflow, outflow }
import ./town { Town }

part proofs/rain

// The drops of one pigment that reach each peg of a row.
type Line = List<Int> where it.size == columns

// Each pigment has a line for each row.
pub type Rainfall { red: List<Line>, yellow: List<Line>, blue: List<Line> }
  claim every pigment: Pigment {
    @lines(pigment).size == rows and is_within_cloud(@lines(pigment))
  }

pub fn pour(plan: Plan) -> Rainfall {
  claim never panics
  claim terminates

  claim every pigment: Pigment {
    starts_at(plan.town.clouds.column(pigment), result.lines(pigment))
  }

  claim every pigment: Pigment { follows_gutters(plan, result.lines(pigment)) }

  // All the rain reaches a house or a drain.
  claim every pigment: Pigment { collected(plan, result.lines(pigment)) == drops_per_cloud }

  // No fork ever has to round.
  claim every pigment: Pigment { is_even_above(street_row, result.lines(pigment)) }

  clouds = plan.town.clouds
  Rainfall {
    red: follow_cloud(plan, clouds.red),
    yellow: follow_cloud(plan, clouds.yellow),
    blue: follow_cloud(plan, clouds.blue),
  }
}

// The water that reaches the peg.
pub fn Rainfall.at(self, peg: Peg) -> Mix {
  claim never panics
  claim every pigment: Pigment {
    result.amount(pigment) == @lines(pigment)[peg.row][peg.column]
  }

  (row, column) = (peg.row, peg.column)
  Mix { red: @red[row][column], yellow: @yellow[row][column], blue: @blue[row][column] }
}

// The water that stays at the peg, if that's a roof or a drain.
pub spec fn Rainfall.kept_at(self, town: Town, peg: Peg) -> Int {
  if town.site(peg) is :roof | :drain { @at(peg).total() } else { 0 }
}

// All the rain is collected, in terms that other modules can use.
pub proof fn pegs_keep_all(plan: Plan, rainfall: Rainfall) {
  require identical(rainfall, pour(plan))
  claim all_pegs.sum(peg => rainfall.kept_at(plan.town, peg)) == 3 * drops_per_cloud

  rows_of_pegs(plan, rainfall, rows)
}

// The rain depends on which gutters are hanging, and not on the order that they were hung in.
pub proof fn pours_alike(plan: Plan, other: Plan) {
  require identical(plan.town, other.town) and plan.has_same_gutters(other)
  claim every peg: Peg { pour(plan).at(peg) == pour(other).at(peg) }

  pours_alike_where_wet(plan, other)
}

// Two plans pour alike if they send the water the same way from every peg that the rain reaches.
pub proof fn pours_alike_where_wet(plan: Plan, other: Plan) {
  require plan.town.clouds == other.town.clouds and steers_alike_where_wet(plan, other)
  claim every peg: Peg { pour(plan).at(peg) == pour(other).at(peg) }

  wet_lines_alike(plan, other, :red, street_row)
  wet_lines_alike(plan, other, :yellow, street_row)
  wet_lines_alike(plan, other, :blue, street_row)
}

pub spec fn steers_alike_where_wet(plan: Plan, other: Plan) -> Bool {
  every peg: Peg {
    every pigment: Pigment {
      drops = pour(plan).at(peg).amount(pigment)
      outflow(plan, peg, drops) == outflow(other, peg, drops)
    }
  }
}

fn follow_cloud(plan: Plan, cloud: Column) -> List<Line> {
  claim result.size == rows and starts_at(cloud, result) and follows_gutters(plan, result)
  claim collected(plan, result) == drops_per_cloud and is_even_above(street_row, result)
  claim is_within_cloud(result)

  var first: Line = List.filled(columns, 0)
  first[cloud] = drops_per_cloud
  var lines: List<Line> = [first]
  for row in 0..street_row {
    invariant lines.size == row + 1 and starts_at(cloud, lines) and follows_gutters(plan, lines)
    invariant collected(plan, lines[..row]) + lines[row].sum() == drops_per_cloud
    invariant is_within_cloud(lines) and collected(plan, lines[..row]) >= 0

    // Every amount can still be halved once for each row that's left.
    invariant can_be_halved(lines[row], street_row - row) and is_even_above(row, lines)

    next = next_line(plan, row, lines[row])
    proof drops_stay_whole(plan, row, lines[row], next, street_row - row - 1)
    proof row_loses_nothing(plan, row, lines[row], next, columns)
    prove kept(plan, row, lines[row], columns) >= 0
    proof parts_are_within_sum(next)
    lines.push(next)
  }

  proof street_collects_all(plan, lines[street_row])
  lines
}

fn next_line(plan: Plan, row: Row, line: Line) -> Line {
  claim is_next(plan, row, line, result)

  var next = List<Int>()
  for column in 0..columns {
    from_left = outflow_at(plan, row, line, column - 1).right
    from_above = outflow_at(plan, row, line, column).down
    from_right = outflow_at(plan, row, line, column + 1).left
    next.push(from_left + from_above + from_right)
  }

  next
}

// Nothing comes from beyond the sides of the hill.
fn outflow_at(plan: Plan, row: Row, line: Line, column: Int) -> Outflow {
  if 0 <= column < columns { outflow(plan, Peg(column, row), line[column]) } else { Outflow {} }
}

spec fn Rainfall.lines(self, pigment: Pigment) -> [Line] {
  match pigment {
    :red => @red
    :yellow => @yellow
    :blue => @blue
  }
}

spec fn starts_at(cloud: Column, lines: [Line]) -> Bool {
  lines.size > 0 and every column in 0..columns {
    lines[0][column] == if column == cloud { drops_per_cloud } else { 0 }
  }
}

// Each peg gets just what the row above sends it, so no water runs uphill.
spec fn follows_gutters(plan: Plan, lines: [Line]) -> Bool {
  lines.size <= rows
    and every row in 1..lines.size { is_next(plan, row - 1, lines[row - 1], lines[row]) }
}

spec fn is_next(plan: Plan, row: Row, line: Line, next: Line) -> Bool {
  every column in 0..columns { next[column] == inflow(plan, row, line, column) }
}

spec fn inflow(plan: Plan, row: Row, line: Line, column: Column) -> Int {
  outflow_at(plan, row, line, column - 1).right
    + outflow_at(plan, row, line, column).down
    + outflow_at(plan, row, line, column + 1).left
}

spec fn is_even_above(row: Row, lines: [Line]) -> Bool {
  row <= lines.size and every higher in 0..row {
    every drops in lines[higher] { drops % 2 == 0 }
  }
}

// No peg gets less than nothing, or more than the whole cloud.
spec fn is_within_cloud(lines: [Line]) -> Bool {
  every line in lines {
    every drops in line { 0 <= drops <= drops_per_cloud }
  }
}

spec fn collected(plan: Plan, lines: [Line]) -> Int {
  row = lines.size - 1
  if 0 <= row < rows {
    collected(plan, lines[..row]) + kept(plan, row, lines[row], columns)
  } else {
    0
  }
}

// What the roofs and drains take from the first `count` pegs of a row.
spec fn kept(plan: Plan, row: Row, line: Line, count: Int) -> Int {
  decreases max(count, 0)

  if not (0 < count <= columns) { return 0 }
  column = count - 1
  kept(plan, row, line, column)
    + if plan.town.site(Peg(column, row)) is :roof | :drain { line[column] } else { 0 }
}
