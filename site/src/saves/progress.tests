import test_tabs { css, open_tab, wait }
import ../playing {
  click_at, drag_through, draw, gutter_path, let_it_rain, open_town, solve_first_town, supply,
}
import ../tour { tour }

with test_tabs

test "a town is won once the rain has reached the street, and the next one starts dry" {
  tab = open_tab("/")
  solve_first_town(tab)
  tab.click("Start the rain")
  wait(1s)
  expect tab.count(css(".victory, .sunny")) == 0
  wait(1s)
  expect tab.count(css(".victory, .sunny")) == 2
  expect tab.texts(css(".victory p")) == ["★ 2 lengths, right on par."]
  tab.click("Next town")
  expect tab.texts(css("h2")) == ["Marmalade Row"] and supply(tab) == "0 of 20 lengths used"
  expect tab.count(css(".victory, .sunny, .stream")) == 0
}

test "a stroke doesn't win until it's finished, and taking it down loses the win" {
  tab = open_tab("/")
  draw(tab, [(1, 0), (2, 1)])
  let_it_rain(tab)
  drag_through(tab, [(7, 0), (6, 1), (6, 2)])
  expect tab.count(css(".house.satisfied")) == 3 and tab.count(css(".victory")) == 0
  tab.pointer_up()
  expect tab.texts(css(".victory p")) == ["3 lengths. Do it in 2 for a star."]
  click_at(tab, 6.5, 0.5)
  expect tab.count(css(".victory")) == 0
}

test "every town of the tour can be won with the pointer" {
  set_time_limit(120s)
  tab = open_tab("/")
  for puzzle in tour {
    expect tab.texts(css("h2")) == [puzzle.name]
    for gutter in puzzle.solution {
      draw(tab, [(gutter.from.column, gutter.from.row), (gutter.to().column, gutter.to().row)])
    }

    let_it_rain(tab)
    tab.click("Next town")
  }

  expect tab.texts(css("h2")) == ["Dove Bank"]
}

// The solution comes from the tests' native code, and the page invents the town again in
// JavaScript.
test "gutters that were saved in an invented town still win it" {
  number = each(26, 1000, 1_000_000_000_000)
  puzzle = atlas.puzzle_at(number)
  tab = open_town(number, gutters: puzzle.solution)
  let_it_rain(tab)
  expect tab.texts(css("h2")) == [puzzle.name]
  expect tab.texts(css(".victory p")) == ["★ {puzzle.par()} lengths, right on par."]
  tab.click("Next town")
  expect tab.texts(css("h2")) == [atlas.puzzle_at(number + 1).name]
}

test "tabs in different towns keep each other's gutters and scores" {
  (first, second) = (open_tab("/"), open_tab("/"))
  second.click("Towns")
  second.click(css(".tile", showing: "5. Kiln Hill"))
  solve_first_town(first)
  first.click("Start the rain")
  draw(second, [(4, 0), (3, 1)])
  wait(2s)
  draw(second, [(3, 1), (3, 2)])
  first.reload()
  expect first.texts(css("h2")) == ["Kiln Hill"] and supply(first) == "2 of 8 lengths used"
  second.click("Towns")
  expect second.texts(css(".tile.solved strong")) == ["1. First Drops"]
  second.click(css(".tile.solved"))
  expect gutter_path(second) == "M140 100L220 154M620 100L540 154"
}

test "the town and its gutters outlast a reload" {
  tab = open_town(3)
  draw(tab, [(1, 0), (2, 1)])
  tab.reload()
  expect tab.texts(css("h2")) == ["Two Forks"] and gutter_path(tab) == "M140 100L220 154"
}

test "two tabs in one town build on each other's gutters" {
  (first, second) = (open_tab("/"), open_tab("/"))
  draw(first, [(1, 0), (2, 1)])
  draw(second, [(7, 0), (6, 1)])
  expect gutter_path(first) == "M140 100L220 154M620 100L540 154"
  expect gutter_path(second) == gutter_path(first)
}

test "the game can be played when storage is full" {
  tab = open_tab("/")
  tab.set_storage_full(true)
  solve_first_town(tab)
  let_it_rain(tab)
  tab.click("Next town")
  expect tab.texts(css("h2")) == ["Marmalade Row"]
}
