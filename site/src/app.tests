import test_tabs { css, wait }
import ./playing { board, let_it_rain, open_touch_screen, open_town, solve_first_town }

with test_tabs

test "each house shows its recipe and its minimum" {
  tab = open_town(12)
  expect tab.texts(css(".minimum")) == ["2+", "6+", "2+", "6+", "8+"]
  expect tab.texts(css(".sign .yellow")) == ["2", "1"]
  expect tab.texts(css(".sign .red, .sign .blue")) == ["1", "2", "1", "1"]
  expect tab.count(css(".pure.red")) == 1 and tab.count(css(".pure.yellow")) == 1
  expect tab.count(css(".chimney")) == 2 and tab.count(css(".drain")) == 11
}

test "everything is drawn where the town has it" {
  tab = open_town(8)
  for (selector, place) in [
    (".cloud.red", "540 100"), (".cloud.yellow", "140 100"), (".cloud.blue", "380 100"),
    (".house[data-name=Grocer]", "140 532"), (".chimney", "300 370"), (".drain", "300 478"),
  ] {
    expect tab.count(css("{selector}[transform='translate({place})']")) == 1
  }

  expect tab.texts(css(".cloud text")) == ["8", "8", "8"]

  // The Grocer has ordered green.
  expect tab.attribute(css(".house[data-name=Grocer] .door"), "fill") == "#36ac54ff"
  expect tab.is_visible("★ Par 10")
  expect tab.count(css(".lengths span")) == 13 and tab.count(css(".within-par")) == 10
}

test "a chimney is drawn as tall as it is, with a drain at its foot and no pegs on it" {
  tab = open_town(5)
  for (place, base) in [("140 262", 104), ("380 262", 158)] {
    shaft = css(".chimney[transform='translate({place})'] .shaft")
    expect tab.attribute(shaft, "d") == "M-14-4H14L19 {base}H-19Z"
  }

  expect tab.count(css(".drain[transform='translate(380 424)']")) == 1
  expect tab.count(css(".peg[cx='380']")) == 7
}

test "the help opens, keeps the keys from the game, and closes with Escape" {
  tab = open_town(1)
  tab.click("How to play")
  expect tab.is_visible("A fork halves a stream.") and tab.is_visible("Make a town")
  expect tab.has_text(css("dialog"), "lengths that you hung, leaving out the wasted ones")
  tab.press("r")
  tab.press("escape")
  expect not tab.is_visible("A fork halves a stream.") and tab.is_visible("Start the rain")
}

test "the page fits a small phone, and a win is in sight there" {
  tab = open_town(1)
  tab.resize(340, 640)
  solve_first_town(tab)
  let_it_rain(tab)
  expect not tab.overflows_horizontally(css("html"))
  banner = tab.bounding_box(css(".victory"))
  expect banner.y + banner.height <= 640.0
}

test "on a phone that's on its side, a thumb can scroll past the board to the buttons" {
  set_time_limit(120s)
  tab = open_touch_screen(667, height: 375)
  page = css("main")
  for _ in 0..3 {
    scrolled = -tab.bounding_box(page).y
    tab.finger_down(page, 40.0, scrolled + 350.0)
    tab.finger_move(page, 40.0, scrolled + 150.0)
    tab.finger_up()
    wait(1s)
  }

  button = tab.bounding_box("Start the rain")
  expect button.y + button.height <= 375.0
}

test "on a touch screen of any shape, the board leaves a finger room to scroll" {
  set_time_limit(120s)
  finger = 44.0
  tab = open_touch_screen(320, height: 568)
  for width in [320, 390, 568, 667, 740, 832, 844, 1024, 1366] {
    for height in [280, 360, 430, 568, 667, 740, 1024] {
      tab.resize(width, height)
      picture = tab.bounding_box(board)
      expect picture.height + finger <= F64(height)
        or picture.x + picture.width + finger <= F64(width)
      expect not tab.overflows_horizontally(css("html"))
    }
  }
}

test "clicking about at random breaks nothing" {
  set_time_limit(120s)
  open_town(7).run_random_steps(80)
}
