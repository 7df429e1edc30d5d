import test_tabs { BrowserTab, css, open_tab, wait }
import ./playing { click_at, draw, let_it_rain, solve_first_town, wall_color }

with test_tabs

const gray = "#b0b2b6ff"
const red = "#e23838ff"
const yellow = "#ffd62eff"
const orange = "#fa8a1eff"
const green = "#36ac54ff"
const purple = "#8e40b8ff"
const mud = "#6e523aff"

const tick = "M-5 0l3.5 4l6.5-8"
const exclamation = "M0-6v6M0 5.5v.1"
const cross = "M-4-4l8 8m0-8l-8 8"

fn mark_on(tab: BrowserTab, house: Str) -> Text? {
  tab.attribute(css(".house[data-name='{house}'] .mark path"), "d")
}

test "a wall is gray until the rain reaches it, and again when the rain stops" {
  tab = open_tab("/")
  draw(tab, [(1, 0), (2, 1)])
  expect tab.count(css(".stream")) == 0 and wall_color(tab, "Bakery") == gray
  tab.click("Start the rain")
  wait(800ms)
  expect wall_color(tab, "Bakery") == red and wall_color(tab, "Dairy") == gray
  wait(300ms)
  expect wall_color(tab, "Dairy") == yellow and wall_color(tab, "Inn") == gray
  tab.click("Stop the rain")
  wait(2s)
  expect tab.count(css(".stream")) == 0 and wall_color(tab, "Dairy") == gray
}

test "a muddy mistake shows on the wall, and can be mended while it rains" {
  tab = open_tab("/")
  draw(tab, [(1, 0), (4, 3)])
  draw(tab, [(7, 0), (4, 3)])
  let_it_rain(tab)
  expect wall_color(tab, "Dairy") == mud
  expect tab.count(css(".house.wrong_mix")) == 1 and tab.count(css(".house.dry")) == 2
  click_at(tab, 6.5, 0.5)
  expect wall_color(tab, "Dairy") == orange
}

test "red and blue paint a wall purple, and yellow and blue green, whatever it ordered" {
  tab = open_tab("/")
  let_it_rain(tab)
  draw(tab, [(7, 0), (4, 3)])
  expect wall_color(tab, "Dairy") == green
  draw(tab, [(4, 0), (3, 1), (2, 2)])
  draw(tab, [(1, 0), (4, 3)])
  expect wall_color(tab, "Dairy") == purple and wall_color(tab, "Bakery") == yellow
  expect tab.count(css(".order .received[fill='{purple}']")) == 1
}

test "too little of the right color paints the wall, but doesn't win the town" {
  tab = open_tab("/")
  solve_first_town(tab)
  draw(tab, [(1, 0), (0, 1)])
  let_it_rain(tab)
  expect wall_color(tab, "Bakery") == red and tab.count(css(".victory")) == 0
  expect mark_on(tab, "Bakery") == exclamation and mark_on(tab, "Inn") == tick
  draw(tab, [(4, 0), (6, 2)])
  expect mark_on(tab, "Inn") == cross and tab.count(css(".mark")) == 2
  tab.click("Towns")
  expect tab.texts(css(".tile small"))[0] == "Still gray"
}

test "streams follow the gutters and then fall, and a fork narrows them" {
  tab = open_tab("/")
  draw(tab, [(1, 0), (2, 1)])
  draw(tab, [(1, 0), (0, 1)])
  let_it_rain(tab)
  expect tab.count(css(".stream:not(.falling)")) == 2
  expect tab.count(css(".stream:not(.falling) .body[d='M140 100L60 154']")) == 1

  // One half falls four rows to the Bakery, and the other ten to the street.
  expect tab.count(css(".falling[stroke='{red}']")) == 14
  expect tab.count(css(".falling[stroke='{red}'][stroke-width^='7.3']")) == 14
  expect tab.count(css(".falling[stroke='{yellow}'][stroke-width='9.5']")) == 8
}

test "gauges show the buckets after each fork and junction" {
  tab = open_tab("/")
  draw(tab, [(7, 0), (4, 3)])
  draw(tab, [(7, 0), (8, 1)])
  expect tab.count(css(".gauge")) == 0
  let_it_rain(tab)
  expect tab.texts(css(".gauge .blue")) == ["4", "4", "4"]
  expect tab.texts(css(".gauge[transform^='translate(380 262)'] text")) == ["8", "4"]
}

test "streams keep their own colors until they meet, and no gauge covers a roof" {
  tab = open_tab("/")
  draw(tab, [(1, 4), (2, 5)])
  draw(tab, [(4, 3), (2, 5)])
  let_it_rain(tab)
  expect tab.count(css(".stream[stroke='{red}'] .body[d='M140 316L220 370']")) == 1
  expect tab.count(css(".stream[stroke='{yellow}'] .body[d='M300 316L220 370']")) == 1
  expect wall_color(tab, "Bakery") == orange and tab.count(css(".gauge")) == 0
}

test "a crossing has a bridge, and a junction doesn't" {
  tab = open_tab("/")
  draw(tab, [(1, 0), (2, 1)])
  draw(tab, [(3, 0), (2, 1)])
  expect tab.count(css(".bridge")) == 0
  draw(tab, [(2, 0), (1, 1)])
  expect tab.attribute(css(".bridge"), "d") == "M220 100L140 154"
}
