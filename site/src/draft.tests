import ./drafting { drafted, four_forks, orange_gutters }

fn one_house(gutters: [Gutter]) -> Draft { drafted([:add_house(Peg(3, 8))], gutters) }

fn order_after(draft: Draft, change: Change) -> Order {
  draft.changed(change).plan.town.houses[0].order
}

test "an order is what arrives, or what's typed, in lowest terms" {
  draft = one_house(orange_gutters)
  orange = Order { recipe: Mix { red: 2, yellow: 1 }, minimum: 12 }
  expect order_after(draft, :order_what_arrives("Bakery")) == orange
  expect order_after(draft, :set_order("Bakery", 4, 2, 0, 12)) == orange
  for (red, yellow) in [(0, 0), (9, 3), (-1, 2)] {
    expect draft.changed(:set_order("Bakery", red, yellow, 0, 1)) fails Objection.wrong_parts
  }

  for minimum in [0, 25] {
    expect draft.changed(:set_order("Bakery", 1, 0, 0, minimum)) fails Objection.wrong_minimum
  }
}

test "what arrives is rounded down, and can't be ordered under a bucket or over 8 parts" {
  order: Change = :order_what_arrives("Bakery")
  expect order_after(one_house(four_forks), order)
    == Order { recipe: Mix { yellow: 1 }, minimum: 1 }
  expect one_house(four_forks + orange_gutters[..2]).changed(order) fails Objection.too_many_parts(
    Mix { red: 16, yellow: 3, blue: 0 }
  )
  thinned = four_forks + [Gutter(3, 5, :left), Gutter(3, 5, :down)]
  expect one_house(thinned).changed(order) fails Objection.too_little_arrives
  expect one_house([]).changed(order) fails Objection.too_little_arrives
}

test "a building takes down the gutters that it forbids, where it's placed or moved" {
  draft = one_house(orange_gutters)
  kept = [Gutter(1, 0, :right), Gutter(4, 1, :down)]
  expect draft.changed(:add_chimney(3, 2, 4)).plan.gutters == kept
  moved = draft
    .changed(:add_chimney(7, 5, 7))
    .changed(:move_chimney(Chimney { column: 7, top: 5, foot: 7 }, 3, 2))
  expect moved.plan.gutters == kept
    and moved.plan.town.chimneys == [Chimney { column: 3, top: 2, foot: 4 }]

  // A gutter may end at a roof, but not lead on from it or touch the wall below.
  run = one_house(List.filled_by(5, row => Gutter(0, row, :down)))
  expect run.changed(:move_house("Bakery", 0, 2)).plan.gutters
    == [Gutter(0, 0, :down), Gutter(0, 1, :down), Gutter(0, 4, :down)]
}

test "buildings and clouds keep their distance, and stay within bounds" {
  draft = one_house(orange_gutters)
  expect draft.changed(:add_house(Peg(4, 6))) fails Breach.houses_too_close
  expect draft.changed(:add_chimney(3, 6, 8)) fails Breach.overlap
  expect draft.changed(:move_cloud(:red, 3)) fails Breach.clouds_too_close
  expect draft.changed(:add_chimney(0, 4, 4)) fails Objection.foot_not_below_top
  for row in [-1, 1, 10] {
    expect draft.changed(:move_house("Bakery", 0, row)) fails Breach.roof_out_of_bounds
  }

  for (top, foot) in [(1, 3), (9, 11)] {
    expect draft.changed(:add_chimney(0, top, foot)) fails Breach.chimney_out_of_bounds
  }

  expect draft.changed(:add_house(Peg(4, 5))).plan.town.houses.size == 2
  expect draft.changed(:add_house(Peg(5, 8))).plan.town.houses.size == 2
  expect draft.changed(:add_chimney(0, 2, 10)).plan.town.chimneys.size == 1
  expect draft.changed(:move_cloud(:blue, 6)).plan.town.clouds
    == Clouds { red: 1, yellow: 4, blue: 6 }
}

test "there's room for five houses and four chimneys, and a name that's freed is used again" {
  houses = List.filled_by(5, i => Change.add_house(Peg(2 * i, 9)))
  full = drafted(houses + List.filled_by(4, i => Change.add_chimney(i, 2, 3)))
  expect full.changed(:add_house(Peg(8, 2))) fails Breach.too_many_houses
  expect full.changed(:add_chimney(8, 2, 3)) fails Breach.too_many_chimneys
  rebuilt = full.changed(:remove_house("Dairy")).changed(:add_house(Peg(8, 2)))
  expect rebuilt.plan.town.houses.map(house => house.name)
    == ["Bakery", "Forge", "Inn", "Mill", "Dairy"]
  expect full.changed(:start_over) == Draft()
}

test "a name has 1 to 30 characters, which aren't all spaces" {
  for name in ["x", " x ", "é".repeat(30), "🌧".repeat(30)] {
    expect Draft().changed(:rename(name)).name == name
  }

  for name in ["", "   ", "\u{a0}\u{3000}", "x".repeat(31), "two\nlines"] {
    expect Draft().changed(:rename(name)) fails Objection.wrong_name
  }
}

test "no change panics, whatever the draft" (seed: u16, change: Change) {
  _ = drafting.random_draft(seed).changed(change) catch _ { return }
}
