import json
import random
import test_tabs { css, open_blank_tab, open_tab, wait }
import ../drafting { ember_lane }
import ../playing {
  click_at, drag_through, draw, first_score, gutter_path, heading, let_it_rain, link_for, open_save,
  open_town, partly_read, solve_first_town, supply, travel,
}
import ../tour { tour }
import ./older/forms { Progress, Visit }
import ./salvage { read_whole }

with test_tabs

test "a town is won once the rain has reached the street, and the next one starts dry" {
  tab = open_tab("/")
  solve_first_town(tab)
  tab.click("Start the rain")
  wait(1s)
  expect tab.count(css(".victory, .sunny")) == 0
  wait(1s)
  expect tab.count(css(".victory, .sunny")) == 2
  expect tab.texts(css(".victory p")) == ["★ 2 lengths, right on par."]
  tab.click("Next town")
  expect tab.texts(css("h2")) == ["Marmalade Row"] and supply(tab) == "0 of 20 lengths used"
  expect tab.count(css(".victory, .sunny, .stream")) == 0
}

test "a stroke doesn't win until it's finished, and taking it down loses the win" {
  tab = open_tab("/")
  draw(tab, [(1, 0), (2, 1)])
  let_it_rain(tab)
  drag_through(tab, [(7, 0), (6, 1), (6, 2)])
  expect tab.count(css(".house.satisfied")) == 3 and tab.count(css(".victory")) == 0
  tab.pointer_up()
  expect tab.texts(css(".victory p")) == ["3 lengths. Do it in 2 for a star."]
  click_at(tab, 6.5, 0.5)
  expect tab.count(css(".victory")) == 0
}

test "every town of the tour can be won with the pointer" {
  set_time_limit(120s)
  tab = open_tab("/")
  for puzzle in tour {
    expect tab.texts(css("h2")) == [puzzle.name]
    for gutter in puzzle.solution {
      draw(tab, [(gutter.from.column, gutter.from.row), (gutter.to().column, gutter.to().row)])
    }

    let_it_rain(tab)
    tab.click("Next town")
  }

  expect tab.texts(css("h2")) == ["Dove Bank"]
}

// The solution comes from the tests' native code, and the page invents the town again in
// JavaScript.
test "gutters that were saved in an invented town still win it" {
  number = each(26, 1000, 1_000_000_000_000)
  puzzle = atlas.puzzle_at(number)
  var progress = Progress { last_town: number }
  progress.visits[number] = Visit { gutters: puzzle.solution }
  tab = open_tab("/")
  tab.store(:local, "progress", json.encode(progress))
  tab.reload()
  let_it_rain(tab)
  expect tab.texts(css("h2")) == [puzzle.name]
  expect tab.texts(css(".victory p")) == ["★ {puzzle.par()} lengths, right on par."]
  tab.click("Next town")
  expect tab.texts(css("h2")) == [atlas.puzzle_at(number + 1).name]
}

test "tabs in different towns keep each other's gutters and scores" {
  (first, second) = (open_tab("/"), open_tab("/"))
  second.click("Towns")
  second.click(css(".tile", showing: "5. Kiln Hill"))
  solve_first_town(first)
  first.click("Start the rain")
  draw(second, [(4, 0), (3, 1)])
  wait(2s)
  draw(second, [(3, 1), (3, 2)])
  first.reload()
  expect first.texts(css("h2")) == ["Kiln Hill"] and supply(first) == "2 of 8 lengths used"
  second.click("Towns")
  expect second.texts(css(".tile.solved strong")) == ["1. First Drops"]
  second.click(css(".tile.solved"))
  expect gutter_path(second) == "M140 100L220 154M620 100L540 154"
}

test "the town and its gutters outlast a reload" {
  tab = open_town(3)
  draw(tab, [(1, 0), (2, 1)])
  tab.reload()
  expect tab.texts(css("h2")) == ["Two Forks"] and gutter_path(tab) == "M140 100L220 154"
}

test "two tabs in one town build on each other's gutters" {
  (first, second) = (open_tab("/"), open_tab("/"))
  draw(first, [(1, 0), (2, 1)])
  draw(second, [(7, 0), (6, 1)])
  expect gutter_path(first) == "M140 100L220 154M620 100L540 154"
  expect gutter_path(second) == gutter_path(first)
}

test "a saved gutter that runs into a chimney is left out, and the player is told once" {
  set_time_limit(120s)
  blocked = `{"from":{"column":1,"row":2},"slope":"down"}`
  last_town = each(5, 1)
  damaged = "\{\"last_town\":{last_town},\"visits\":[[5,\{\"gutters\":[{blocked},{red_aside}]}]]}"
  tab = open_save(damaged)
  if last_town != 5 { travel(tab, "5. Kiln Hill") }
  expect gutter_path(tab) == "M140 100L220 154" and tab.is_visible(partly_read)
  tab.reload()
  expect gutter_path(tab) == "M140 100L220 154" and tab.count(css(".toast")) == 0
  expect tab.stored(:local, "progress.unread") == damaged
}

test "a save that makes no sense starts the game over" {
  tab = open_tab("/")
  tab.store(:local, "progress", `{"last_town":0}`)
  tab.reload()
  expect tab.texts(css("h2")) == ["First Drops"]
}

test "the game can be played when storage is full" {
  tab = open_tab("/")
  tab.set_storage_full(true)
  solve_first_town(tab)
  let_it_rain(tab)
  tab.click("Next town")
  expect tab.texts(css("h2")) == ["Marmalade Row"]
}

const red_aside = `{"from":{"column":1,"row":0},"slope":"right"}`
const blue_aside = `{"from":{"column":7,"row":0},"slope":"left"}`
const off_the_hill = `{"from":{"column":0,"row":0},"slope":"left"}`

const not_read = "Your saved game couldn't be read, so you're starting over."

test "one bad gutter in a save costs only that gutter, and the player is told once" {
  set_time_limit(120s)
  damaged = `{"last_town":1,"visits":[`
    + `[1,{"gutters":[`
    + "{red_aside},{blue_aside}"
    + `],"best":2}],`
    + `[2,{"gutters":[`
    + "{off_the_hill},{red_aside}"
    + `]}],`
    + `[3,{"gutters":[`
    + red_aside
    + `]}]]}`
  tab = open_save(damaged)
  expect supply(tab) == "2 of 22 lengths used"
  expect tab.count(css(".toast")) == 1 and tab.is_visible(partly_read)

  draw(tab, [(0, 1), (0, 2)])
  tab.reload()
  expect supply(tab) == "3 of 22 lengths used" and tab.count(css(".toast")) == 0
  expect first_score(tab) == "★ Solved in 2"
  for town in ["2. Marmalade Row", "3. Two Forks"] {
    travel(tab, town)
    expect gutter_path(tab) == "M140 100L220 154" and tab.count(css(".toast")) == 0
  }

  expect tab.stored(:local, "progress.unread") == damaged
}

test "a save with nothing to read starts the game over, and the player is told once" {
  damaged = `{"last_town":3,"vis`
  tab = open_save(damaged)
  expect tab.texts(css("h2")) == ["First Drops"] and supply(tab) == "0 of 22 lengths used"
  expect tab.count(css(".toast")) == 1 and tab.is_visible(not_read)
  tab.reload()
  expect tab.count(css(".toast")) == 0 and tab.stored(:local, "progress.unread") == damaged
}

test "a save with nothing to read starts the game over, even if the page opens on a link" {
  tab = open_blank_tab()
  tab.store(:local, "progress", "\{")
  tab.visit(link_for(ember_lane()))
  expect heading(tab) == "Ember Lane"
  expect tab.count(css(".toast")) == 1 and tab.is_visible(not_read)
}

test "whatever damages one town's part of a save, the other towns open as they were" {
  set_time_limit(120s)
  scraps = ["x", `"`, "\{", "}", "[", "]", ",", ":", "null", "-1", "[]", "}]"]
  tab = open_tab("/")
  for seed in 0..24 {
    var rng = random.new(seed), parts = List<Text>()
    for i, puzzle in tour[..3] {
      parts.push(json.encode((i + 1, Visit { gutters: puzzle.solution, best: puzzle.par() })))
    }

    (hurt, spared) = (seed % 3, (seed + 1 + rng.below(2)) % 3)
    part = copy parts[hurt]
    from = rng.below(part.size)
    to = min(from + 1 + rng.below(30), part.size)
    parts[hurt] = "{part[..from]}{scraps[rng.below(scraps.size)]}{part[to..]}"
    damaged = "\{\"last_town\":{spared + 1},\"visits\":[{parts.join(",")}]}"
    tab.store(:local, "progress", damaged, is_heard: false)
    tab.reload()
    expect supply(tab).starts_with("{tour[spared].par()} of ") and tab.is_visible(partly_read)
    expect tab.stored(:local, "progress.unread") == damaged
    mended = tab.stored(:local, "progress") else ""
    expect read_whole<Progress>(mended) is not none
    for i, sound in parts { expect i == hurt or mended.contains(sound) }
  }
}

test "a sound save brings no message, and damage that comes during play is mended at once" {
  tab = open_town(1)
  solve_first_town(tab)
  tab.reload()
  expect tab.count(css(".toast")) == 0 and tab.stored(:local, "progress.unread") is none
  draw(tab, [(0, 1), (0, 2)])
  damaged = (tab.stored(:local, "progress") else "").replace(`"last_town":1`, `"last_town":0`)
  tab.store(:local, "progress", damaged)

  // The message waits for a player who has looked away.
  wait(1m)
  expect supply(tab) == "3 of 22 lengths used" and tab.is_enabled("Undo")
  expect tab.is_visible(partly_read) and tab.stored(:local, "progress.unread") == damaged
  tab.click("OK")
  expect tab.count(css(".toast")) == 0
}

test "a move that's made before the page hears of damage keeps the other towns" {
  tab = open_town(1)
  damaged = `{"visits":[[2,{"gutters":[` + "{off_the_hill},{red_aside}" + `]}]]}`
  tab.store(:local, "progress", damaged, is_heard: false)
  draw(tab, [(0, 1), (0, 2)])
  expect tab.is_visible(partly_read) and tab.stored(:local, "progress.unread") == damaged
  travel(tab, "2. Marmalade Row")
  expect gutter_path(tab) == "M140 100L220 154"
}

test "a town whose number is damaged into the largest there is doesn't take the map with it" {
  tab = open_save(`{"visits":[[1,{"best":2}],[9223372036854775807,{"best":9}]]}`)
  expect first_score(tab) == "★ Solved in 2"
}

test "when storage is too full to mend a save, the player is still told only once" {
  set_time_limit(120s)
  damaged = `{"last_town":2,"visits":[[1,{"best":2}],[2,7]]}`
  tab = open_blank_tab()
  tab.store(:local, "progress", damaged)
  tab.set_storage_full(true)
  tab.visit("/")
  expect tab.is_visible(partly_read)
  tab.click("OK")
  travel(tab, "1. First Drops")
  expect not tab.is_visible(partly_read) and first_score(tab) == "★ Solved in 2"
  expect tab.stored(:local, "progress") == damaged
}
