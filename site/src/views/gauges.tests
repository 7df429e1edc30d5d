import random
import test_tabs { css, open_tab }
import ../grid { Gutter, Slope }
import ../plan { Plan }
import ../playing { board, draw, let_it_rain, store_gutters }
import ../tour { tour }

with test_tabs

test "the gauges on a fork's two arms don't cover each other" {
  // All three colors meet, and three buckets of each reach the last fork.
  tab = open_tab("/")
  draw(tab, [(1, 0), (4, 3), (4, 6)])
  draw(tab, [(7, 0), (4, 3), (5, 4)])
  draw(tab, [(4, 4), (3, 5), (3, 7)])
  draw(tab, [(4, 5), (2, 7)])
  let_it_rain(tab)
  left = ".gauge[transform^='translate(220 478)']"
  right = ".gauge[transform^='translate(300 478)']"
  expect tab.texts(css("{left} text")) == ["1½", "1½", "1½"]
  expect not tab.bounding_box(css(left)).overlaps(tab.bounding_box(css(right)))
}

// Blends the first town's three clouds, and forks one arm after another, for ever finer fractions.
fn cascade(seed: Int) -> List<Gutter> {
  var rng = random.new(seed), plan = Plan(tour[0].town), peg = Peg(4, 3)
  for row in 0..3 {
    _ = plan.hang(Gutter(1 + row, row, :right))
    _ = plan.hang(Gutter(7 - row, row, :left))
  }

  while plan.town.site(peg) == :open {
    arms = rng.sample(Slope.all, 2).filter_map(slope => peg.gutter(slope))
    for arm in arms { _ = plan.hang(arm) }
    peg = arms[0].to()
  }

  plan.gutters
}

test "no gauge is covered or cut off, however fine its fractions" {
  set_time_limit(120s)
  tab = open_tab("/")
  let_it_rain(tab)
  picture = tab.bounding_box(board)
  var longest = 0
  for seed in 0..30 {
    store_gutters(tab, 1, cascade(seed))
    for figure in tab.texts(css(".gauge text")) { longest = max(longest, figure.char_count()) }
    gauges = tab.bounding_boxes(css(".gauge"))
    for i, gauge in gauges {
      expect not gauges[..i].any(other => other.overlaps(gauge))
      expect picture.x <= gauge.x and gauge.x + gauge.width <= picture.x + picture.width
    }
  }

  expect longest >= "19/16".size
}
