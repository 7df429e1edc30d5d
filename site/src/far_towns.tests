import ./samples { expect_fair }

test "the first hundred towns beyond the tour are fair, and all different" {
  set_time_limit(120s)
  var towns = Set<Town>()
  for number in 13..113 {
    invented = invent(number)
    expect_fair(invented)
    towns.add(invented.town)
  }

  expect towns.size == 100
}

// The proof is only about the towns that `invent` returns, and this shows that it does return.
test "a town of any number is found, and is fair" (number: Int) { expect_fair(invent(number)) }

// Saved gutters are kept by a town's number, so the town mustn't change.
test "town 13 stays as it is" {
  invented = invent(13)
  expect invented.name == "Dove Bank" and invented.par() == 12
  expect invented.town.houses.map(house => house.roof) == [Peg(3, 8), Peg(5, 9), Peg(8, 7)]
}
