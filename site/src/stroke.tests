import ./samples { hamlet }

fn drawn(start: Peg, aims: [Peg]) -> (List<Gutter>, Mishap?) {
  var stroke = Stroke(start), plan = Plan(hamlet())
  for peg in aims { stroke.aim_at(peg) }
  mishap = stroke.hang_on(edit plan)
  (plan.gutters, mishap)
}

test "a quick stroke fills in the pegs that it skipped" {
  (gutters, mishap) = drawn(Peg(2, 0), [Peg(0, 3)])
  expect gutters == [Gutter(2, 0, :left), Gutter(1, 1, :left), Gutter(0, 2, :down)]
  expect mishap is none
}

test "going back shortens a stroke" {
  expect drawn(Peg(2, 0), [Peg(2, 3), Peg(3, 1)]).0 == [Gutter(2, 0, :right)]
  expect drawn(Peg(2, 0), [Peg(2, 3), Peg(2, 0)]).0.is_empty()
}

test "a stroke doesn't go on beyond a chimney" {
  (gutters, mishap) = drawn(Peg(4, 2), [Peg(8, 6)])
  expect gutters == [Gutter(4, 2, :right)] and mishap == :refused(:chimney)
}

expect drawn(Peg(2, 3), [Peg(2, 1)]).1 == :uphill
expect drawn(Peg(2, 3), [Peg(4, 3)]).1 == :too_flat
expect drawn(Peg(2, 3), [Peg(4, 4)]).1 == :too_flat

test "a stroke is unbroken, wherever the pointer wanders" (start: Peg, aims: List<Peg>) {
  var reached = start
  for gutter in drawn(start, aims).0 {
    expect gutter.from == reached
    reached = gutter.to()
  }
}
