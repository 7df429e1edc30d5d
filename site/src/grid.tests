expect Gutter(4, 2, :left).to() == Peg(3, 3)
expect Gutter(4, 2, :down).to() == Peg(4, 3)
expect Gutter(4, 2, :right).to() == Peg(5, 3)

test "no gutter leaves the hill" {
  expect Peg(0, 3).gutter(:left) is none
  expect Peg(8, 3).gutter(:right) is none
  expect Peg(4, 11).gutter(:down) is none
  expect Peg(8, 10).gutter(:left) == Gutter(8, 10, :left)
}

expect Set.of(all_pegs).size == 108
