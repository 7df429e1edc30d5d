import random
import test_tabs { BrowserTab, css, open_tab, wait }
import ./playing {
  board, click_at, drag_through, draw, gutter_path, let_it_rain, open_touch_screen, open_town,
  open_workshop, pixel, saves, slide, supply, tap_at, travel,
}

with test_tabs

test "a drag hangs gutters, and a click takes down the one under it" {
  tab = open_tab("/")
  drag_through(tab, [(1, 0), (2, 1), (2, 2)])
  expect supply(tab) == "2 of 22 lengths used"
  tab.pointer_up()
  expect gutter_path(tab) == "M140 100L220 154M220 154L220 208"
  expect tab.count(css(".lengths .used")) == 2

  click_at(tab, 1.5, 0.5)
  expect gutter_path(tab) == "M220 154L220 208"
  click_at(tab, 6.0, 2.0)
  expect supply(tab) == "1 of 22 lengths used"
  expect tab.is_visible("To hang a gutter, drag downhill from a peg.")
}

test "a drag from the middle of a cloud to the middle of a house ends at its roof" {
  tab = open_tab("/")
  draw(tab, [(1, -1), (2, 6)])
  expect supply(tab) == "5 of 22 lengths used" and tab.count(css(".toast")) == 0
}

test "a slow, straight drag to the middle of a distant house ends at its roof" {
  // The Bakery's roof is at (2, 5), so the pointer passes below the only gutters that reach it.
  tab = open_tab("/")
  drag_through(tab, [(7, 0)])
  for step in 1..=20 { playing.point(tab, 7.0 - 0.25 * F64(step), 0.3 * F64(step)) }
  tab.pointer_up()
  expect gutter_path(tab).ends_with("M300 316L220 370")
  expect supply(tab) == "5 of 22 lengths used" and tab.count(css(".toast")) == 0
}

test "a drag into a wall from beside its roof is told of the wall" {
  tab = open_tab("/")
  draw(tab, [(1, 5), (2, 6)])
  expect tab.is_visible("A wall is in the way. A house takes water at its roof.")
}

test "a wobbly diagonal doesn't catch on the pegs beside it" {
  tab = open_tab("/")
  drag_through(tab, [(4, 0), (4, 1)])
  playing.point(tab, 4.6, 1.4)
  playing.point(tab, 5.0, 2.0)
  tab.pointer_up()
  expect gutter_path(tab) == "M380 100L380 154M380 154L460 208"
}

test "a drag uphill hangs nothing, and says why" {
  tab = open_tab("/")
  draw(tab, [(3, 4), (3, 1)])
  expect gutter_path(tab) == "" and tab.count(css(".toast")) == 1
  expect tab.is_visible("Water never runs uphill. Start at the top, and drag down.")
}

test "Escape abandons a drag" {
  tab = open_tab("/")
  drag_through(tab, [(1, 0), (1, 2)])
  tab.press("escape")
  playing.point(tab, 1.0, 3.0)
  tab.pointer_up()
  expect gutter_path(tab) == ""
}

test "an interrupted touch hangs nothing, and a second finger is ignored" {
  tab = open_touch_screen()
  (start, end, elsewhere) = (pixel(4.0, 0.0), pixel(4.0, 1.0), pixel(7.0, 4.0))
  tab.finger_down(board, start.0, start.1)
  tab.finger_move(board, end.0, end.1)
  tab.cancel_touch()
  expect gutter_path(tab) == ""

  tab.finger_down(board, start.0, start.1)
  tab.finger_down(board, elsewhere.0, elsewhere.1, finger: 2)
  tab.finger_move(board, end.0, end.1)
  tab.finger_up(finger: 2)
  tab.finger_up()
  expect gutter_path(tab) == "M380 100L380 154"
}

test "a drag stops at a chimney, and when the gutter runs out" {
  tab = open_town(5)
  draw(tab, [(1, 0), (1, 4)])
  expect supply(tab) == "2 of 8 lengths used" and tab.is_visible("A chimney is in the way.")
  draw(tab, [(0, 0), (0, 9)])
  expect supply(tab) == "8 of 8 lengths used"
  expect tab.is_visible("You're out of gutter. Click a length to take it down.")
}

test "a drag from the edge of a cloud starts under that cloud" {
  tab = open_tab("/")
  playing.point(tab, 1.6, -1.0)
  tab.pointer_down()
  playing.point(tab, 2.0, 1.0)
  tab.pointer_up()
  expect gutter_path(tab) == "M140 100L220 154"
}

test "leaving the window abandons a drag" {
  tab = open_tab("/")
  drag_through(tab, [(1, 0), (1, 2)])
  tab.hide()
  tab.show()
  expect gutter_path(tab) == ""
}

test "a second finger that moves doesn't steer the first one's stroke" {
  tab = open_touch_screen()
  (start, end) = (pixel(4.0, 0.0), pixel(4.0, 1.0))
  (other_start, other_end) = (pixel(7.0, 2.0), pixel(7.0, 4.0))
  tab.finger_down(board, start.0, start.1)
  tab.finger_move(board, end.0, end.1)
  tab.finger_down(board, other_start.0, other_start.1, finger: 2)
  tab.finger_move(board, other_end.0, other_end.1, finger: 2)
  expect gutter_path(tab) == "M380 100L380 154"
}

test "a right click takes no gutter down" {
  tab = open_tab("/")
  draw(tab, [(4, 4), (4, 5)])  // This is at the middle of the board.
  tab.right_click(board)
  expect supply(tab) == "1 of 22 lengths used"
  tab.click(board)
  expect supply(tab) == "0 of 22 lengths used"
}

test "a double click takes down the gutter under it, and not its neighbor too" {
  tab = open_tab("/")
  draw(tab, [(3, 0), (3, 2)])
  playing.point(tab, 3.0, 1.3)
  tab.double_click(board)
  expect gutter_path(tab) == "M300 100L300 154"
}

test "quick taps on neighboring gutters take down each of them" {
  tab = open_touch_screen()
  draw(tab, [(3, 0), (3, 3)])
  for row in [0.8, 1.2] { tap_at(tab, 3.0, row) }
  expect gutter_path(tab) == "M300 208L300 262"
}

test "on a phone, a tap that slips takes down its gutter, and hangs none" {
  set_time_limit(120s)
  (width, slip) = each(
    (390, (0.0, 8.0)),
    (390, (0.0, -8.0)),
    (390, (8.0, 0.0)),
    (390, (-8.0, 0.0)),
    (320, (0.0, 11.0)),
    (360, (0.0, 11.0)),
  )
  tab = open_touch_screen(width)
  draw(tab, [(4, 1), (5, 2)])

  // At 390 wide, this is 1 pixel right of the gutter's middle, and 3 above.
  slide(tab, 4.525, 1.39, [slip])
  expect supply(tab) == "0 of 22 lengths used" and tab.count(css(".toast")) == 0
}

test "a finger that slides away and comes back is no tap, and changes nothing" {
  tab = open_touch_screen(390)
  draw(tab, [(4, 1), (5, 2)])
  slide(tab, 4.3, 1.3, [(0.0, 30.0), (0.0, 0.0)])
  expect gutter_path(tab) == "M380 154L460 208" and tab.count(css(".toast")) == 0
}

test "on the smallest phone, a finger's drag of one length hangs it" {
  tab = open_touch_screen(320)
  slide(tab, 1.0, 0.0, [(0.0, 22.0)])
  expect gutter_path(tab) == "M140 100L140 154"
}

// All that a tap can change or bring up.
fn outcome(tab: BrowserTab) -> (List<(Text, Text?)>, List<Text>) {
  (saves(tab), tab.texts(css(".toast, #enlarged, #tool-report, .supply")))
}

// These are all within 12 pixels, and the first four are just that far.
const slips: List<(F64, F64)> = [
  (0.0, 12.0), (0.0, -12.0), (12.0, 0.0), (-7.2, 9.6), (8.0, 8.0), (-11.0, -3.0), (2.0, 5.0),
]

test "on any screen, a finger that stays within 12 pixels does what a steady one would" {
  set_time_limit(120s)
  (width, height) = each((320, 800), (414, 800), (667, 375), (1024, 1366))
  tabs = ["steady", "slipping"].map(name => open_touch_screen(width, height, browser: name))
  for tab in tabs {
    draw(tab, [(1, 0), (4, 3), (4, 4)])
    let_it_rain(tab)
  }

  // The first two are on a label's edges, and then come gutters and the bare hill.
  taps: List<(Text, F64, F64)> = [
    ("", 4.0, 3.3), ("", 4.4, 2.7), ("", 4.0, 3.6), ("", 1.5, 0.5), ("", 6.4, 1.4),
    ("House", 2.4, 3.4), ("Chimney", 6.0, 2.4), ("", 5.6, 3.6), ("Move", 2.0, 3.0), ("", 3.4, 2.4),
    ("Remove", 6.4, 3.0),
  ]

  var rng = random.new(width)
  for (tool, column, row) in taps {
    path = List.filled_by(2, _ => slips[rng.below(slips.size)])
    for i, tab in tabs {
      if tool == "House" { open_workshop(tab) }
      if not tool.is_empty() { tab.click(tool) }
      wait(1s)
      slide(tab, column, row, path[..2 * i])
    }

    expect outcome(tabs[1]) == outcome(tabs[0])
    for tab in tabs {
      for button in [css("#enlarged button"), css(".toast button", text: "OK")] {
        if tab.is_visible(button) { tab.click(button) }
      }
    }
  }

  expect tabs[1].count(css(".house[transform='translate(300 208)']")) == 1
  expect tabs[1].count(css(".chimney")) == 0
}

test "on a small screen, a mouse that moves 9 pixels is still dragging" {
  tab = open_tab("/")
  tab.resize(320, 800)
  playing.point(tab, 1.0, 0.3)
  tab.pointer_down()
  playing.point(tab, 1.0, 0.7)
  tab.pointer_up()
  expect gutter_path(tab) == "M140 100L140 154"
}

test "a double tap on a town's tile doesn't take down the gutter behind it, even if it slips" {
  tab = open_touch_screen(390)
  travel(tab, "3. Two Forks")
  wait(1s)
  draw(tab, [(3, 0), (3, 4)])
  tab.click("Towns")
  tile = css(".tile", showing: "3. Two Forks")
  (picture, place) = (tab.bounding_box(board), tab.bounding_box(tile))
  (x, y) = (picture.x + picture.width * 300.0 / 760.0, place.y + place.height - 10.0)
  wait(1s)
  tab.finger_down(tile, x - place.x, y - place.y)
  tab.finger_up()
  row = ((y - picture.y) * 760.0 / picture.width - 100.0) / 54.0
  expect 0.0 < row < 4.0
  slide(tab, 3.0, row, [(0.0, each(0.0, 9.0))])
  expect supply(tab).starts_with("4 of") and tab.count(css(".toast")) == 0
}
