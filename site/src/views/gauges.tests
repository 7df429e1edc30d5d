import random
import test_tabs { BrowserTab, css, open_tab, wait }
import ../grid { Gutter, Peg, Slope }
import ../plan { Plan }
import ../playing {
  board, click_at, drag_through, draw, let_it_rain, open_touch_screen, open_town, pixel,
  store_gutters, store_last_town, supply, tap_at,
}
import ../tour { tour }

with test_tabs

test "the gauges on a fork's two arms don't cover each other" {
  // All three colors meet, and three buckets of each reach the last fork.
  tab = open_tab("/")
  draw(tab, [(1, 0), (4, 3), (4, 6)])
  draw(tab, [(7, 0), (4, 3), (5, 4)])
  draw(tab, [(4, 4), (3, 5), (3, 7)])
  draw(tab, [(4, 5), (2, 7)])
  let_it_rain(tab)
  left = ".gauge[transform^='translate(220 478)']"
  right = ".gauge[transform^='translate(300 478)']"
  expect tab.texts(css("{left} text")) == ["1½", "1½", "1½"]
  expect not tab.bounding_box(css(left)).overlaps(tab.bounding_box(css(right)))
}

// Blends the first town's three clouds, and forks one arm after another, for ever finer fractions.
fn cascade(seed: Int) -> List<Gutter> {
  var rng = random.new(seed), plan = Plan(tour[0].town), peg = Peg(4, 3)
  for row in 0..3 {
    _ = plan.hang(Gutter(1 + row, row, :right))
    _ = plan.hang(Gutter(7 - row, row, :left))
  }

  while plan.town.site(peg) == :open {
    arms = rng.sample(Slope.all, 2).filter_map(slope => peg.gutter(slope))
    for arm in arms { _ = plan.hang(arm) }
    peg = arms[0].to()
  }

  plan.gutters
}

test "no gauge is covered or cut off, however fine its fractions" {
  set_time_limit(120s)
  tab = open_tab("/")
  let_it_rain(tab)
  picture = tab.bounding_box(board)
  var longest = 0
  for seed in 0..30 {
    store_gutters(tab, 1, cascade(seed))
    for figure in tab.texts(css(".gauge text")) { longest = max(longest, figure.char_count()) }
    gauges = tab.bounding_boxes(css(".gauge"))
    for i, gauge in gauges {
      expect not gauges[..i].any(other => other.overlaps(gauge))
      expect picture.x <= gauge.x and gauge.x + gauge.width <= picture.x + picture.width
    }
  }

  expect longest >= "19/16".size
}

const terrace_forks: List<Gutter> = [
  Gutter(3, 0, :right), Gutter(5, 0, :left), Gutter(7, 0, :left), Gutter(6, 1, :left),
  Gutter(4, 1, :down), Gutter(4, 1, :right), Gutter(5, 2, :left), Gutter(5, 2, :down),
  Gutter(4, 3, :left), Gutter(4, 3, :right), Gutter(5, 3, :left), Gutter(5, 3, :down),
  Gutter(5, 4, :left), Gutter(5, 4, :down), Gutter(4, 5, :down), Gutter(4, 5, :right),
]

const amounts = css("#enlarged strong")

fn rain_on_phone(town: Int, gutters: List<Gutter>) -> BrowserTab {
  tab = open_touch_screen(390)
  store_last_town(tab, town)
  store_gutters(tab, town, gutters)
  tab.reload()
  let_it_rain(tab)
  tab
}

test "on a phone, a tap shows a label at the size of ordinary text, and changes no gutter" {
  set_time_limit(120s)
  tab = rain_on_phone(12, terrace_forks)
  tap_at(tab, 4.0, 6.0)
  expect tab.texts(amounts) == ["1½ red", "1½ yellow", "2 blue"]
  ordinary = tab.bounding_box(css(".supply strong"))
  expect tab.bounding_boxes(amounts).all(amount => amount.height >= ordinary.height)
  expect supply(tab) == "16 of 20 lengths used" and tab.count(css(".toast")) == 0

  // It hides the gutters above the label, and a tap that puts it away mustn't reach those.
  wait(1s)
  tab.tap(css("#enlarged button"))
  expect tab.count(amounts) == 0 and supply(tab) == "16 of 20 lengths used"

  // The middle of a gutter that leads to a label can still be tapped.
  wait(1s)
  tap_at(tab, 4.0, 5.5)
  expect supply(tab) == "15 of 20 lengths used"
}

test "a tap at either end of any label shows what it says, within the screen" {
  set_time_limit(120s)
  gutters = cascade(each(0..3))
  tab = rain_on_phone(1, gutters)
  var read = 0
  for peg in Set.of(gutters.map(gutter => gutter.to())) {
    (x, y) = pixel(F64(peg.column), F64(peg.row))
    figures = tab.texts(css(".gauge[transform^='translate({x} {y})'] text"))
    if figures.is_empty() { continue }
    corner = if read % 2 == 0 { 1.0 } else { -1.0 }
    tap_at(tab, F64(peg.column) + 0.45 * corner, F64(peg.row) + 0.3 * corner)
    expect tab.texts(amounts).map(amount => Text(amount.cut(' ').0)) == figures
    box = tab.bounding_box(css("#enlarged"))
    expect 0.0 <= box.x and box.x + box.width <= 390.0
    tab.tap(css("#enlarged button"))
    wait(1s)
    read += 1
  }

  expect read > 0
    and read == tab.count(css(".gauge"))
    and supply(tab) == "{gutters.size} of 22 lengths used"
}

test "a mouse reads a label by resting on it, and can still drag from there" {
  set_time_limit(120s)
  tab = open_town(12, gutters: terrace_forks)
  let_it_rain(tab)
  playing.point(tab, 4.0, 6.0)
  expect tab.texts(amounts) == ["1½ red", "1½ yellow", "2 blue"] and tab.count(css(".doomed")) == 0
  click_at(tab, 4.0, 6.0)
  expect tab.count(amounts) == 3 and supply(tab) == "16 of 20 lengths used"
  playing.point(tab, 4.0, 1.0)
  expect tab.texts(amounts) == ["8 red", "8 yellow"]
  tab.hover("Undo")
  expect tab.count(amounts) == 0
  drag_through(tab, [(4, 6), (3, 7)])
  expect tab.count(amounts) == 0 and supply(tab) == "17 of 20 lengths used"
}

test "an enlarged label goes with the rain, and a click there takes a gutter down again" {
  set_time_limit(120s)
  tab = rain_on_phone(12, terrace_forks)
  tap_at(tab, 4.0, 6.0)
  tab.tap("Stop the rain")
  expect tab.count(amounts) == 0
  wait(1s)
  tab.tap("Start the rain")
  wait(2s)
  expect tab.count(amounts) == 0
  tab.tap("Stop the rain")
  tap_at(tab, 4.0, 6.0)
  expect supply(tab) == "15 of 20 lengths used"
}

test "with the labels hidden, a finger takes down a gutter that one of them covered" {
  set_time_limit(120s)
  tab = rain_on_phone(12, terrace_forks)
  labels = tab.count(css(".gauge"))
  tap_at(tab, 4.0, 5.7)
  expect labels > 0 and tab.count(amounts) == 3 and supply(tab) == "16 of 20 lengths used"
  tab.tap("Hide labels")
  expect tab.count(css(".gauge")) == 0 and tab.count(amounts) == 0 and tab.count(css(".stream")) > 0
  wait(1s)
  tap_at(tab, 4.0, 5.7)
  expect supply(tab) == "15 of 20 lengths used"
  tab.click("Undo")
  tab.click("Hide labels")
  expect tab.count(css(".gauge")) == labels
}
