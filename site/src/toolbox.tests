import test_tabs { BrowserTab, css, wait }
import ./drafting { drafted, orange_gutters }
import ./playing {
  board, click_at, drag_through, draw, gutter_path, open_draft, open_touch_screen, open_workshop,
  pixel, saves, supply, tap_at, travel,
}

with test_tabs

// Whether there's one of those at the peg, leaving out the one that a tool is about to put there.
fn stands(tab: BrowserTab, thing: Str, column: Int, row: Int) -> Bool {
  (x, y) = pixel(F64(column), F64(row))
  tab.count(css("#board > {thing}[transform='translate({x} {y})']")) == 1
}

fn open_orange() -> BrowserTab { open_draft(drafted([:add_house(Peg(3, 8))], orange_gutters)) }

test "a chimney takes down the gutters in its way, and one Undo brings them back" {
  tab = open_orange()
  before = gutter_path(tab)
  tab.click("Chimney")
  draw(tab, [(3, 2), (3, 4)])
  expect stands(tab, ".chimney", 3, 2) and stands(tab, ".drain", 3, 4)
  expect gutter_path(tab) == "M140 100L220 154M380 154L380 208"
  tab.click("Undo")
  expect not stands(tab, ".chimney", 3, 2)
    and gutter_path(tab) == before
    and tab.is_disabled("Undo")
}

test "what's refused changes nothing, and says why" {
  set_time_limit(120s)
  tab = open_orange()
  before = saves(tab)
  refused: List<(Text, List<(Int, Int)>, Text)> = [
    ("House", [(4, 6)], "at least three rows apart"),
    ("Chimney", [(3, 6), (3, 8)], "can't overlap"),
    ("Move", [(1, -1), (3, -1)], "at least two columns apart"),
    ("House", [(0, 1)], "top two rows"),
    ("Move", [(7, 5), (7, 7)], "no cloud, house or chimney"),
    ("Remove", [(1, -1)], "no house or chimney"),
  ]

  for (tool, pegs, reason) in refused {
    tab.click(tool)
    draw(tab, pegs)
    expect tab.has_text(css(".toast"), reason) and saves(tab) == before and tab.is_disabled("Undo")
  }

  tab.click("House")
  click_at(tab, 4.0, 5.0)
  expect stands(tab, ".house[data-name=Dairy]", 4, 5) and stands(tab, ".house-name", 4, 5)
  expect tab.texts(css(".house-name")) == ["Bakery", "Dairy"]
}

test "a mouse moves and removes things, and sees where they'll go" {
  set_time_limit(120s)
  tab = open_draft(drafted([:add_house(Peg(3, 8)), :add_chimney(6, 3, 5)]))
  tab.click("Move")
  drag_through(tab, [(3, 9), (1, 4)])
  expect stands(tab, ".ghostly > .house", 1, 3) and stands(tab, ".house", 3, 8)
  tab.press("escape")
  tab.pointer_up()
  expect tab.is_disabled("Undo")
  draw(tab, [(3, 9), (1, 4)])
  draw(tab, [(6, 5), (8, 10)])
  draw(tab, [(1, -1), (0, -1)])
  expect stands(tab, ".house", 1, 3)
    and stands(tab, ".chimney", 8, 8)
    and stands(tab, ".cloud.red", 0, 0)
  tab.click("Remove")
  click_at(tab, 1.0, 5.0)
  click_at(tab, 8.0, 9.0)
  expect tab.count(css(".house, .chimney")) == 0 and supply(tab) == "0 of 30 lengths used"

  // The tool stays behind in the workshop.
  travel(tab, "1. First Drops")
  draw(tab, [(1, 0), (2, 1)])
  expect supply(tab) == "1 of 22 lengths used"
}

test "a finger builds by taps or by drags" {
  set_time_limit(120s)
  tab = open_touch_screen(340)
  open_workshop(tab)
  taps: List<(Text, List<(F64, F64)>)> = [
    ("House", [(2.0, 5.0)]),
    ("Chimney", [(6.0, 3.0), (6.0, 6.0)]),
    ("Move", [(7.0, -1.0), (7.6, -1.0)]),
  ]

  for (tool, pegs) in taps {
    tab.tap(tool)
    for (column, row) in pegs {
      wait(1s)
      tap_at(tab, column, row)
    }
  }

  (from, to) = (pixel(2.0, 5.0), pixel(0.0, 9.0))
  tab.finger_down(board, from.0, from.1)
  tab.finger_move(board, to.0, to.1)
  tab.finger_up()
  expect stands(tab, ".house", 0, 9)
    and stands(tab, ".drain", 6, 6)
    and stands(tab, ".cloud.blue", 8, 0)
  expect not tab.overflows_horizontally(css("html"))
}

fn press_all(tab: BrowserTab, keys: Str) {
  for key in keys.words() { tab.press(key) }
}

test "the keyboard places, moves and removes things" {
  set_time_limit(120s)
  tab = open_draft(drafted([]))
  tab.focus(board)
  press_all(tab, "4 enter")
  expect tab.texts(css("#tool-report")) == ["Now choose where it goes."]
  press_all(tab, "right enter 2 down down enter 3 right enter down down enter")
  expect stands(tab, ".cloud.yellow", 5, 0)
    and stands(tab, ".house", 5, 2)
    and stands(tab, ".drain", 6, 4)
  press_all(tab, "4 enter right escape enter left enter right down enter")
  expect stands(tab, ".chimney", 7, 3)
  press_all(tab, "5 enter left left up enter")
  expect tab.count(css(".house, .chimney")) == 0
  press_all(tab, "ctrl+z")
  expect stands(tab, ".house", 5, 2)
}
