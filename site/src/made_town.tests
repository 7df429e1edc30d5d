import ./drafting { drafted, ember_lane, finished, orange_gutters, random_draft }
import ./grid { Gutter, Peg }
import ./mix { Mix }
import ./samples { expect_fair }

test "a draft is told all that it lacks" {
  expect lacks_of(Draft()) == [:no_name, :no_house]
  expect lacks_of(ember_lane().with_gutters([])) == [:unsolved]
  expect lacks_of(drafted([:add_house(Peg(2, 5))], [Gutter(1, 0, :right)])) == [:no_name]

  // Yellow falls on this house by itself.
  idle = drafted(
    [:rename("Idle"), :add_house(Peg(4, 8)), :set_order("Bakery", 0, 1, 0, 8)],
    [Gutter(1, 0, :right)],
  )
  expect lacks_of(idle) == [:too_easy] and finish(idle) is none
}

test "par is the number of lengths hung, and the limit adds the spare ones" {
  ember = finished(ember_lane()).puzzle
  expect ember.par() == 1 and ember.town.gutter_limit == 3
  orange = drafted([:rename("Orange"), :add_house(Peg(3, 8)), :set_spare(0)], orange_gutters)
  puzzle = finished(orange.changed(:order_what_arrives("Bakery"))).puzzle
  expect puzzle.par() == 4 and puzzle.town.gutter_limit == 4
}

test "a draft that lacks nothing makes a fair town, the same whichever gutter was hung first" {
  set_time_limit(120s)
  var count = 0
  for seed in 0..300 {
    draft = random_draft(seed)
    expect (finish(draft) is none) == not lacks_of(draft).is_empty()
    made = finish(draft) else continue
    expect_fair(made.puzzle)
    expect finish(draft.with_gutters(draft.plan.gutters.reversed())) == made
    count += 1
  }

  expect 100 <= count < 300
}

test "a sketch that couldn't have been finished isn't a town" {
  var sketch = finished(ember_lane()).sketch
  expect MadeTown.of(sketch) is not none
  bakery = copy sketch.layout.houses[0]
  match each(0..12) {
    0 => sketch.title = " "
    1 => sketch.gutters = []
    2 => sketch.gutters.push(Gutter(1, 0, :right))
    3 => sketch.gutters.push(Gutter(2, 5, :down))
    4 => sketch.gutters.insert(0, Gutter(0, 9, :down))
    5 => for row in 1..=10 {
      sketch.gutters.extend([6, 7, 8].map(column => Gutter(column, row, :down)))
    }
    6 => sketch.layout.houses = []
    7 => sketch.layout.houses[0].name = "Casino"
    8 => sketch.layout.houses[0].order.recipe = Mix { red: 2 }
    9 => sketch.layout.houses[0].roof = Peg(2, 1)
    10 => sketch.layout.clouds.blue = 5
    else => {
      var twin = bakery
      twin.roof = Peg(4, 5)
      twin.order.recipe = Mix { yellow: 1 }
      sketch.layout.houses.push(twin)
    }
  }

  expect MadeTown.of(sketch) is none
}
