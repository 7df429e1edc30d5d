import ./tour { tour }

test "a solution doesn't count if it's incomplete, too long or in a chimney's way" {
  kiln_hill = tour[4]
  (town, solution) = (kiln_hill.town, kiln_hill.solution)
  expect Puzzle { ..kiln_hill, town: Town { ..town, gutter_limit: 6 } }.is_solvable_at_par()
  expect not Puzzle { ..kiln_hill, town: Town { ..town, gutter_limit: 5 } }.is_solvable_at_par()
  expect not Puzzle { ..kiln_hill, solution: solution[..5] }.is_solvable_at_par()
  blocked = solution + [Gutter(4, 5, :right)]
  expect not Puzzle { ..kiln_hill, solution: blocked }.is_solvable_at_par()
}
