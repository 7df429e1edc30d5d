import ./drafting { drafted, ember_lane, finished, orange_gutters, random_draft }
import ./grid { Gutter, Peg, all_pegs }
import ./mix { Mix }
import ./rain
import ./samples { expect_fair }

test "a draft is told all that it lacks" {
  expect lacks_of(Draft()) == [:no_name, :no_house]
  expect lacks_of(ember_lane().with_gutters([])) == [:unsolved]
  expect lacks_of(drafted([:add_house(Peg(2, 5))], [Gutter(1, 0, :right)])) == [:no_name]

  // Yellow falls on this house by itself.
  idle = drafted(
    [:rename("Idle"), :add_house(Peg(4, 8)), :set_order("Bakery", 0, 1, 0, 8)],
    [Gutter(1, 0, :right)],
  )
  expect lacks_of(idle) == [:too_easy] and finish(idle) is none
}

test "with none wasted, par is the number of lengths hung, and the limit adds the spare ones" {
  ember = finished(ember_lane()).puzzle
  expect ember.par() == 1 and ember.town.gutter_limit == 3
  orange = drafted([:rename("Orange"), :add_house(Peg(3, 8)), :set_spare(0)], orange_gutters)
  puzzle = finished(orange.changed(:order_what_arrives("Bakery"))).puzzle
  expect puzzle.par() == 4 and puzzle.town.gutter_limit == 4
}

test "a draft that lacks nothing makes a fair town, the same whichever gutter was hung first" {
  set_time_limit(120s)
  var count = 0
  for seed in 0..300 {
    draft = random_draft(seed)
    expect (finish(draft) is none) == not lacks_of(draft).is_empty()
    made = finish(draft) else continue
    expect_fair(made.puzzle)
    expect finish(draft.with_gutters(draft.plan.gutters.reversed())) == made
    count += 1
  }

  expect 100 <= count < 300
}

test "dry lengths don't count, and one that only leads to another drain does" {
  red = Gutter(1, 0, :right)
  dry = [Gutter(5, 2, :left), Gutter(5, 2, :right), Gutter(6, 3, :left)]
  trimmed = finished(ember_lane().with_gutters([red] + dry)).puzzle
  expect trimmed.solution == [red] and trimmed.town.gutter_limit == 3
  whole = finished(ember_lane().with_gutters([red, Gutter(7, 0, :right)])).puzzle
  expect whole.par() == 2 and whole.town.gutter_limit == 4
}

// A plain model, which follows the rain from peg to peg and notes the lengths that steer it.
fn follow(plan: Plan, peg: Peg, edit steering: Set<Gutter>) {
  if plan.town.site(peg) is :roof | :drain { return }
  arms = plan.gutters.filter(gutter => gutter.from == peg)
  if arms.all(arm => arm.slope == :down) {
    return follow(plan, Peg(peg.column, peg.row + 1), edit steering)
  }

  for arm in arms {
    _ = steering.add(arm)
    follow(plan, arm.to(), edit steering)
  }
}

test "a town has just the lengths that steer its draft's rain, and the others make no difference" {
  set_time_limit(120s)
  var trimmed_drafts = 0
  for seed in 0..300 {
    draft = random_draft(seed)
    made = finish(draft) else continue
    (clouds, solution) = (draft.plan.town.clouds, made.puzzle.solution)
    var steering = Set<Gutter>()
    for column in [clouds.red, clouds.yellow, clouds.blue] {
      follow(draft.plan, Peg(column, 0), edit steering)
    }

    expect Set.of(solution) == steering and made.puzzle.par() == steering.size
    expect finish(draft.with_gutters(solution)) == made
    (before, after) = (rain.pour(draft.plan), rain.pour(Plan.from(made.puzzle.town, solution)))
    for peg in all_pegs { expect after.at(peg) == before.at(peg) }
    if solution.size < draft.plan.gutters.size { trimmed_drafts += 1 }
  }

  expect trimmed_drafts >= 100
}

test "a sketch that couldn't have been finished isn't a town" {
  var sketch = finished(ember_lane()).sketch
  expect MadeTown.of(sketch) is not none
  bakery = copy sketch.layout.houses[0]
  match each(0..12) {
    0 => sketch.title = " "
    1 => sketch.gutters = []
    2 => sketch.gutters.push(Gutter(1, 0, :right))
    3 => sketch.gutters.push(Gutter(2, 5, :down))
    4 => sketch.gutters.insert(0, Gutter(0, 9, :down))
    5 => for row in 1..=10 {
      sketch.gutters.extend([6, 7, 8].map(column => Gutter(column, row, :down)))
    }
    6 => sketch.layout.houses = []
    7 => sketch.layout.houses[0].name = "Casino"
    8 => sketch.layout.houses[0].order.recipe = Mix { red: 2 }
    9 => sketch.layout.houses[0].roof = Peg(2, 1)
    10 => sketch.layout.clouds.blue = 5
    else => {
      var twin = bakery
      twin.roof = Peg(4, 5)
      twin.order.recipe = Mix { yellow: 1 }
      sketch.layout.houses.push(twin)
    }
  }

  expect MadeTown.of(sketch) is none
}
