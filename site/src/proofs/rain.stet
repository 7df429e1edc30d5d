// The lemmas behind rain.stet's claim that all the rain is collected.
part of rain

spec fn can_be_halved(line: Line, times: Int) -> Bool {
  every drops in line { drops % pow2(times) == 0 }
}

// A row halves a stream at most once, and a cloud's drops can be halved once for each row.
proof fn drops_stay_whole(plan: Plan, row: Row, line: Line, next: Line, times: Size) {
  require is_next(plan, row, line, next) and can_be_halved(line, times + 1)
  claim can_be_halved(next, times) and every drops in line { drops % 2 == 0 }

  prove every drops in line {
    drops % 2 == 0 and drops % pow2(times) == 0 and (drops / 2) % pow2(times) == 0
  }

  prove every column in 0..columns { next[column] % pow2(times) == 0 } by {
    adding(
      outflow_at(plan, row, line, column - 1).right,
      outflow_at(plan, row, line, column).down,
      outflow_at(plan, row, line, column + 1).left,
      pow2(times),
    )
  }
}

proof fn adding(a: Int, b: Int, c: Int, unit: Int) {
  require unit > 0 and a % unit == 0 and b % unit == 0 and c % unit == 0
  claim (a + b + c) % unit == 0
}

// The first `count` columns only gain or lose what crosses between them and the rest.
proof fn row_loses_nothing(plan: Plan, row: Row, line: Line, next: Line, count: Size) {
  require count <= columns
    and is_next(plan, row, line, next)
    and every drops in line { drops % 2 == 0 }
  claim next[..count].sum()
      + kept(plan, row, line, count)
      + outflow_at(plan, row, line, count - 1).right
    == line[..count].sum() + outflow_at(plan, row, line, count).left

  if count > 0 { row_loses_nothing(plan, row, line, next, count - 1) }
}

proof fn street_collects_all(plan: Plan, line: Line) {
  claim every count in 0..=columns { kept(plan, street_row, line, count) == line[..count].sum() }
}

proof fn parts_are_within_sum(parts: [Int]) {
  require every part in parts { part >= 0 }
  claim every part in parts { part <= parts.sum() }
}

// Adding up peg by peg comes to the same as adding up each pigment row by row.
proof fn rows_of_pegs(plan: Plan, rainfall: Rainfall, count: Size) {
  require count <= rows
  claim all_pegs[..count * columns].sum(peg => rainfall.kept_at(plan.town, peg))
    == collected(plan, rainfall.red[..count])
      + collected(plan, rainfall.yellow[..count])
      + collected(plan, rainfall.blue[..count])

  if count > 0 {
    rows_of_pegs(plan, rainfall, count - 1)
    pegs_of_row(plan, rainfall, count - 1, columns)
  }
}

proof fn pegs_of_row(plan: Plan, rainfall: Rainfall, row: Row, count: Size) {
  require count <= columns
  claim all_pegs[..row * columns + count].sum(peg => rainfall.kept_at(plan.town, peg))
    == all_pegs[..row * columns].sum(peg => rainfall.kept_at(plan.town, peg))
      + kept(plan, row, rainfall.red[row], count)
      + kept(plan, row, rainfall.yellow[row], count)
      + kept(plan, row, rainfall.blue[row], count)

  if count > 0 {
    pegs_of_row(plan, rainfall, row, count - 1)
    prove all_pegs[row * columns + count - 1] == Peg(count - 1, row) by { grid.pegs_are_in_order() }
  }
}

proof fn wet_lines_alike(plan: Plan, other: Plan, pigment: Pigment, last: Row) {
  require plan.town.clouds == other.town.clouds and steers_alike_where_wet(plan, other)
  claim every row in 0..=last {
    every column in 0..columns {
      pour(plan).lines(pigment)[row][column] == pour(other).lines(pigment)[row][column]
    }
  }

  if last > 0 {
    row = last - 1
    wet_lines_alike(plan, other, pigment, row)
    (line, same) = (pour(plan).lines(pigment)[row], pour(other).lines(pigment)[row])
    prove every column in 0..columns {
      outflow_at(plan, row, line, column) == outflow_at(other, row, same, column)
    }

    prove every column in 0..columns {
      inflow(plan, row, line, column) == inflow(other, row, same, column)
    }
  }
}
