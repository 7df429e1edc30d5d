// The lemmas behind tally.stet's claim that the totals account for all the rain.
part of tally

proof fn roofs_and_drains(town: Town, rainfall: Rainfall) {
  claim all_pegs.sum(peg => rainfall.kept_at(town, peg))
    == town.houses.sum(house => rainfall.at(house.roof).total())
      + all_pegs.filter(peg => town.site(peg) == :drain).sum(peg => rainfall.at(peg).total())

  each_roof_counts_once(town, rainfall, town.houses.size)
  kept_by_roof_or_drain(town, rainfall, all_pegs)
}

spec fn on_roof(houses: [House], rainfall: Rainfall, peg: Peg) -> Int {
  if any house in houses { house.roof == peg } { rainfall.at(peg).total() } else { 0 }
}

proof fn kept_by_roof_or_drain(town: Town, rainfall: Rainfall, pegs: [Peg]) {
  claim pegs.sum(peg => rainfall.kept_at(town, peg))
    == pegs.sum(peg => on_roof(town.houses, rainfall, peg))
      + pegs.filter(peg => town.site(peg) == :drain).sum(peg => rainfall.at(peg).total())

  if pegs.size > 0 { kept_by_roof_or_drain(town, rainfall, pegs[..pegs.size - 1]) }
}

// No two houses share a roof, so adding up by pegs or by houses comes to the same.
proof fn each_roof_counts_once(town: Town, rainfall: Rainfall, count: Size) {
  require count <= town.houses.size
  claim all_pegs.sum(peg => on_roof(town.houses[..count], rainfall, peg))
    == town.houses[..count].sum(house => rainfall.at(house.roof).total())

  if count > 0 {
    each_roof_counts_once(town, rainfall, count - 1)
    roof = town.houses[count - 1].roof
    grid.pegs_are_in_order()
    sum_differs_at(
      all_pegs,
      roof.row * columns + roof.column,
      peg => on_roof(town.houses[..count], rainfall, peg),
      peg => on_roof(town.houses[..count - 1], rainfall, peg),
    )
  }
}
