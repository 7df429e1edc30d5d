import test_tabs { css, open_tab, wait }
import ./playing { board, gutter_path, open_town, supply }

with test_tabs

test "a town can be won with the keyboard alone" {
  tab = open_tab("/")
  tab.focus(board)
  for key in "left left left d right right right right right a r".words() { tab.press(key) }
  expect gutter_path(tab) == "M140 100L220 154M620 154L540 208"
  wait(2s)
  expect tab.is_visible("The town is in color!")
  expect tab.texts(css("#cursor-report")) == ["Column 7, row 3: a peg. Gets 8 blue."]
  expect tab.attribute(css(".cursor"), "transform") == "translate(540 208)"
}

test "the same key takes a gutter down again, and Undo has its usual keys" {
  tab = open_tab("/")
  tab.focus(board)
  for key in ["s", "up"] { tab.press(key) }
  expect tab.texts(css("#cursor-report"))
    == ["Column 5, row 1: under the yellow cloud. Gutters lead down."]
  for (key, used) in [("s", 0), ("ctrl+z", 1), ("ctrl+shift+z", 0)] {
    tab.press(key)
    expect supply(tab) == "{used} of 22 lengths used"
  }
}

test "H shows each hint once, and then does nothing" {
  tab = open_tab("/")
  tab.focus(board)
  for shown in [1, 2, 2] {
    tab.press("h")
    expect tab.count(css(".hint")) == shown
  }
}

test "the cursor stays on the hill, and doesn't follow a gutter that's refused" {
  tab = open_town(5)
  tab.focus(board)
  for key in "up left left left left left a right down down s".words() { tab.press(key) }
  expect gutter_path(tab) == "" and tab.is_visible("A chimney is in the way.")
  tab.press("down")
  expect tab.texts(css("#cursor-report")) == ["Column 2, row 4: a chimney."]
}

test "a key that's held against a chimney is told so once" {
  tab = open_town(5)
  tab.focus(board)
  tab.key_down("s")
  for _ in 0..12 { tab.key_repeat("s") }
  expect tab.count(css(".toast")) == 1 and tab.is_visible("A chimney is in the way.")
}
