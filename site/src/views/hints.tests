import random
import test_tabs { BoundingBox, BrowserTab, css, open_tab }
import ../atlas
import ../drafting { ember_lane }
import ../grid { Gutter, Slope, all_pegs }
import ../plan { Plan }
import ../playing {
  board, click_at, draw, gutter_path, let_it_rain, link_for, open_town, pixel, supply, travel,
}
import ../puzzle { is_solved }

with test_tabs

const dry_dairy: List<Gutter> = [Gutter(7, 0, :left), Gutter(1, 3, :right), Gutter(4, 0, :right)]

const outlines = ".hint"
const marks = ".unwanted"

fn line_of(gutter: Gutter) -> Text {
  ends = [gutter.from, gutter.to()].map(peg => {
    (x, y) = pixel(F64(peg.column), F64(peg.row))
    "{x.to_fixed(0)} {y.to_fixed(0)}"
  })

  "M{ends.join("L")}"
}

// Reads gutters back from the picture. Halving the candidates saves asking the browser about each.
fn drawn_among(tab: BrowserTab, selector: Str, candidates: [Gutter]) -> List<Gutter> {
  lines = candidates.map(gutter => "[d='{line_of(gutter)}']").join(",")
  if tab.count(css("{selector}:is({lines})")) == 0 { return [] }
  if candidates.size == 1 { return candidates }
  half = candidates.size / 2
  drawn_among(tab, selector, candidates[..half]) + drawn_among(tab, selector, candidates[half..])
}

fn drawn(tab: BrowserTab, selector: Str) -> List<Gutter> {
  every_gutter = all_pegs.flat_map(peg => Slope.all.filter_map(slope => peg.gutter(slope)))
  drawn_among(tab, selector, every_gutter)
}

fn take_down(tab: BrowserTab, gutter: Gutter) {
  column = F64(gutter.from.column) + 0.5 * F64(gutter.slope.sideways)
  click_at(tab, column, F64(gutter.from.row) + 0.5)
}

fn hang(tab: BrowserTab, gutter: Gutter) {
  draw(tab, [(gutter.from.column, gutter.from.row), (gutter.to().column, gutter.to().row)])
}

fn report(tab: BrowserTab) -> Text { tab.texts(css("#hint-report[role=status]")).join("") }

test "hints outline the lengths that are missing, until they're hung" {
  tab = open_tab("/")
  expect tab.count(css(".finger")) == 1
  draw(tab, [(7, 0), (6, 1)])
  expect tab.count(css(".finger")) == 0
  tab.click("Hint")
  expect tab.attribute(css(".hint"), "d") == "M140 262L220 316" and tab.is_disabled("Hint")
  draw(tab, [(1, 3), (2, 4)])
  expect tab.count(css(".hint")) == 0
  let_it_rain(tab)
  tab.click("Next town")
  expect tab.count(css(".hint")) == 0 and tab.is_enabled("Hint")
}

test "with nothing left to outline, Hint marks the gutter that's in the way" {
  tab = open_town(1, gutters: dry_dairy)
  expect tab.is_enabled("Hint")
  tab.click("Hint")
  expect drawn(tab, marks) == [Gutter(4, 0, :right)] and tab.count(css(outlines)) == 0
  expect tab.attribute(css(".strike"), "transform") == "translate(420 127)"
  expect report(tab) == "Hint: take down the gutter that leads right from column 5, row 1."
  expect supply(tab) == "3 of 22 lengths used"
  take_down(tab, Gutter(4, 0, :right))
  expect tab.count(css(marks)) == 0 and tab.is_disabled("Hint")
  let_it_rain(tab)
  expect tab.texts(css(".victory p")) == ["★ 2 lengths, right on par."]
}

test "Hint has nothing to add to another way of meeting par" {
  expect open_town(1, gutters: [Gutter(1, 0, :right), Gutter(7, 0, :left)]).is_disabled("Hint")
}

test "hints lead to par when every length has been spent in the wrong place" {
  set_time_limit(120s)
  tab = open_town(5, gutters: List.filled_by(8, row => Gutter(0, row, :down)))
  for presses in 1..=14 {
    tab.click("Hint")
    expect tab.count(css(outlines)) == min(presses, 6)
    expect tab.count(css(marks)) == max(presses - 6, 0)
  }

  expect tab.is_disabled("Hint") and supply(tab) == "8 of 8 lengths used"
  for gutter in drawn(tab, marks) { take_down(tab, gutter) }
  for gutter in drawn(tab, outlines) { hang(tab, gutter) }
  let_it_rain(tab)
  expect tab.texts(css(".victory p")) == ["★ 6 lengths, right on par."]
}

test "whatever is hanging, doing all that Hint shows solves the town at par" {
  set_time_limit(120s)
  town = each(1, 4, 7, 12, 13)
  puzzle = atlas.puzzle_at(town)
  var rng = random.new(town)
  var plan = Plan.from(puzzle.town, rng.sample(puzzle.solution, puzzle.par() - rng.below(3)))
  while plan.gutters.size < puzzle.par() + 2 {
    gutter = all_pegs[rng.below(all_pegs.size)].gutter(Slope.all[rng.below(3)]) else continue
    _ = plan.hang(gutter)
  }

  tab = open_town(town, gutters: plan.gutters)
  while tab.is_enabled("Hint") { tab.click("Hint") }
  for gutter in drawn(tab, marks) { plan.take_down(gutter) }
  for gutter in drawn(tab, outlines) { expect plan.hang(gutter) is none }
  expect is_solved(plan) and plan.gutters.size <= puzzle.par()
}

test "hints that are on show go once par is met in another way, since they'd cost the star" {
  tab = open_town(1, gutters: [Gutter(7, 0, :left)])
  tab.click("Hint")
  expect drawn(tab, outlines) == [Gutter(1, 3, :right)]
  expect report(tab) == "Hint: hang a gutter that leads right from column 2, row 4."
  hang(tab, Gutter(1, 0, :right))
  expect tab.count(css(outlines)) == 0 and tab.is_disabled("Hint") and report(tab) == ""
}

test "a mark goes with its gutter, and is told again if that's put back and Hint is pressed" {
  tab = open_town(1, gutters: dry_dairy)
  tab.click("Hint")
  expect tab.is_visible("A cross marks a gutter to take down.") and tab.is_disabled("Undo")
  tab.click("Clear")
  tab.click("Undo")
  expect tab.count(css(marks)) == 0 and report(tab) == ""
  tab.click("Hint")
  expect tab.count(css(marks)) == 1 and report(tab).starts_with("Hint: take down")
}

test "a click on a cross takes down the marked gutter, and not one that crosses it" {
  tab = open_town(1, gutters: [Gutter(7, 0, :left), Gutter(1, 3, :right), Gutter(2, 3, :left)])
  tab.click("Hint")
  take_down(tab, Gutter(2, 3, :left))
  expect gutter_path(tab) == "M620 100L540 154M140 262L220 316"
}

test "a mark stays in its own town, even if the next has the same gutter" {
  tab = open_town(1, gutters: dry_dairy)
  travel(tab, "2. Marmalade Row")
  hang(tab, Gutter(4, 0, :right))
  travel(tab, "1. First Drops")
  tab.click("Hint")
  travel(tab, "2. Marmalade Row")
  expect tab.count(css(marks)) == 0 and report(tab) == ""
}

test "opening the link of the town that's on show puts its hints away" {
  link = link_for(ember_lane())
  tab = open_tab(link)
  tab.click("Hint")
  expect tab.count(css(outlines)) == 1
  tab.visit(link)
  expect tab.count(css(outlines)) == 0 and report(tab) == ""
}

test "the first town acts out one length, and the rain falling from there to the Bakery" {
  tab = open_town(1)
  expect drawn(tab, ".outline") == [Gutter(1, 0, :right)] and tab.count(css(".outline")) == 1
  expect tab.attribute(css(".fall"), "d") == "M220 154L220 370"
  hang(tab, Gutter(1, 0, :right))
  let_it_rain(tab)
  expect tab.count(css(".house.satisfied[data-name=Bakery]")) == 1 and tab.count(css(".fall")) == 0
}

test "no stream runs over the words that show the first drag" {
  set_time_limit(120s)
  tab = open_town(1)
  tab.resize(each(1280, 390), 800)
  let_it_rain(tab)
  words = tab.bounding_box(css("#board text", text: "Drag downhill"))
  lines = tab.bounding_boxes(css(".stream .body, .outline, .fall"))
  expect lines.size > 20

  // A line's box leaves out its thickness.
  margin = tab.bounding_box(board).width * 7.0 / 760.0
  room = BoundingBox { ..words, x: words.x - margin, width: words.width + 2.0 * margin }
  expect not lines.any(line => line.overlaps(room))
}
