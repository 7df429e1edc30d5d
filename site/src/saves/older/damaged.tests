// Today's page, on older saves that are damaged. rescue.tests tries many more kinds of damage.
import json
import random
import test_tabs { css, open_blank_tab, open_tab, wait }
import ../../drafting { ember_lane, finished, unsolvable_code }
import ../../grid { Gutter }
import ../../playing {
  board, draw, first_score, gutter_path, heading, let_it_rain, link_for, made_towns, open_town,
  partly_read, solve_first_town, supply, travel, win_in_three,
}
import ../../tour { tour }
import ../../town_code { code_of }
import ../salvage { read_whole }
import ./forms { Progress, Shelf, Visit }
import ./store { open_older_save }

with test_tabs

const red_aside = `{"from":{"column":1,"row":0},"slope":"right"}`
const blue_aside = `{"from":{"column":7,"row":0},"slope":"left"}`
const off_the_hill = `{"from":{"column":0,"row":0},"slope":"left"}`

const not_read = "Your saved game couldn't be read, so you're starting over."

test "a saved gutter that runs into a chimney is left out, and the player is told once" {
  set_time_limit(120s)
  blocked = `{"from":{"column":1,"row":2},"slope":"down"}`
  last_town = each(5, 1)
  damaged = "\{\"last_town\":{last_town},\"visits\":[[5,\{\"gutters\":[{blocked},{red_aside}]}]]}"
  tab = open_older_save(damaged)
  if last_town != 5 { travel(tab, "5. Kiln Hill") }
  expect gutter_path(tab) == "M140 100L220 154" and tab.is_visible(partly_read)
  tab.reload()
  expect gutter_path(tab) == "M140 100L220 154" and tab.count(css(".toast")) == 0
  expect tab.stored(:local, "progress.unread") == damaged
}

test "a saved win that doesn't solve its town isn't offered, and doesn't keep a real one out" {
  set_time_limit(120s)
  visit = Visit { best: 2, best_gutters: [Gutter(1, 0, :right)] }
  tab = open_older_save("\{\"visits\":[{json.encode((1, visit))}]}")
  expect not tab.is_visible("My best") and tab.has_text(css(".toast"), "couldn't be read")
  win_in_three(tab)
  expect tab.is_disabled("My best") and first_score(tab) == "★ Solved in 2"
}

test "a save that makes no sense starts the game over" {
  tab = open_tab("/")
  tab.store(:local, "progress", `{"last_town":0}`)
  tab.reload()
  expect tab.texts(css("h2")) == ["First Drops"]
}

test "one bad gutter in a save costs only that gutter, and the player is told once" {
  set_time_limit(120s)
  damaged = `{"last_town":1,"visits":[`
    + `[1,{"gutters":[`
    + "{red_aside},{blue_aside}"
    + `],"best":2}],`
    + `[2,{"gutters":[`
    + "{off_the_hill},{red_aside}"
    + `]}],`
    + `[3,{"gutters":[`
    + red_aside
    + `]}]]}`
  tab = open_older_save(damaged)
  expect supply(tab) == "2 of 22 lengths used"
  expect tab.count(css(".toast")) == 1 and tab.is_visible(partly_read)

  draw(tab, [(0, 1), (0, 2)])
  tab.reload()
  expect supply(tab) == "3 of 22 lengths used" and tab.count(css(".toast")) == 0
  expect first_score(tab) == "★ Solved in 2"
  for town in ["2. Marmalade Row", "3. Two Forks"] {
    travel(tab, town)
    expect gutter_path(tab) == "M140 100L220 154" and tab.count(css(".toast")) == 0
  }

  expect tab.stored(:local, "progress.unread") == damaged
}

test "a save with nothing to read starts the game over, and the player is told once" {
  damaged = `{"last_town":3,"vis`
  tab = open_older_save(damaged)
  expect tab.texts(css("h2")) == ["First Drops"] and supply(tab) == "0 of 22 lengths used"
  expect tab.count(css(".toast")) == 1 and tab.is_visible(not_read)
  tab.reload()
  expect tab.count(css(".toast")) == 0 and tab.stored(:local, "progress.unread") == damaged
}

test "a save with nothing to read starts the game over, even if the page opens on a link" {
  tab = open_blank_tab()
  tab.store(:local, "progress", "\{")
  tab.visit(link_for(ember_lane()))
  expect heading(tab) == "Ember Lane"
  expect tab.count(css(".toast")) == 1 and tab.is_visible(not_read)
}

test "whatever damages one town's part of a save, the other towns open as they were" {
  set_time_limit(120s)
  scraps = ["x", `"`, "\{", "}", "[", "]", ",", ":", "null", "-1", "[]", "}]"]
  tab = open_tab("/")
  for seed in 0..24 {
    var rng = random.new(seed), parts = List<Text>()
    for i, puzzle in tour[..3] {
      parts.push(json.encode((i + 1, Visit { gutters: puzzle.solution, best: puzzle.par() })))
    }

    (hurt, spared) = (seed % 3, (seed + 1 + rng.below(2)) % 3)
    part = copy parts[hurt]
    from = rng.below(part.size)
    to = min(from + 1 + rng.below(30), part.size)
    parts[hurt] = "{part[..from]}{scraps[rng.below(scraps.size)]}{part[to..]}"
    damaged = "\{\"last_town\":{spared + 1},\"visits\":[{parts.join(",")}]}"
    tab.store(:local, "progress", damaged, is_heard: false)
    tab.reload()
    expect supply(tab).starts_with("{tour[spared].par()} of ") and tab.is_visible(partly_read)
    expect tab.stored(:local, "progress.unread") == damaged
    mended = tab.stored(:local, "progress") else ""
    expect read_whole<Progress>(mended) is not none
    for i, sound in parts { expect i == hurt or mended.contains(sound) }
  }
}

test "a sound save brings no message, and damage that comes during play is mended at once" {
  tab = open_town(1)
  solve_first_town(tab)
  tab.reload()
  expect tab.count(css(".toast")) == 0 and tab.stored(:local, "progress.unread") is none
  draw(tab, [(0, 1), (0, 2)])
  damaged = (tab.stored(:local, "progress") else "").replace(`"last_town":1`, `"last_town":0`)
  tab.store(:local, "progress", damaged)

  // The message waits for a player who has looked away.
  wait(1m)
  expect supply(tab) == "3 of 22 lengths used" and tab.is_enabled("Undo")
  expect tab.is_visible(partly_read) and tab.stored(:local, "progress.unread") == damaged
  tab.click("OK")
  expect tab.count(css(".toast")) == 0
}

test "a move that's made before the page hears of damage keeps the other towns" {
  tab = open_town(1)
  damaged = `{"visits":[[2,{"gutters":[` + "{off_the_hill},{red_aside}" + `]}]]}`
  tab.store(:local, "progress", damaged, is_heard: false)
  draw(tab, [(0, 1), (0, 2)])
  expect tab.is_visible(partly_read) and tab.stored(:local, "progress.unread") == damaged
  travel(tab, "2. Marmalade Row")
  expect gutter_path(tab) == "M140 100L220 154"
}

test "a town whose number is damaged into the largest there is doesn't take the map with it" {
  tab = open_older_save(`{"visits":[[1,{"best":2}],[9223372036854775807,{"best":9}]]}`)
  expect first_score(tab) == "★ Solved in 2"
}

test "when storage is too full to mend a save, the player is still told only once" {
  set_time_limit(120s)
  damaged = `{"last_town":2,"visits":[[1,{"best":2}],[2,7]]}`
  tab = open_blank_tab()
  tab.store(:local, "progress", damaged)
  tab.set_storage_full(true)
  tab.visit("/")
  expect tab.is_visible(partly_read)
  tab.click("OK")
  travel(tab, "1. First Drops")
  expect not tab.is_visible(partly_read) and first_score(tab) == "★ Solved in 2"
  expect tab.stored(:local, "progress") == damaged
}

test "numbered towns that were played since outlast an older save that can't be read at all" {
  tab = open_tab("/")
  tab.press_in(board, "s")
  tab.store(:local, "progress", "\{", is_heard: false)
  tab.reload()
  expect tab.is_visible(partly_read) and supply(tab) == "1 of 22 lengths used"
}

test "made towns outlast a save of the numbered ones that can't be read at all" {
  set_time_limit(120s)
  tab = open_tab(link_for(ember_lane()))
  draw(tab, [(1, 0), (2, 1)])
  let_it_rain(tab)
  tab.visit(link_for(ember_lane(minimum: 4)))
  tab.store(:local, "progress", "\{", is_heard: false)
  tab.reload()
  expect tab.is_visible(partly_read) and heading(tab) == "Ember Lane" and made_towns(tab).size == 2
}

test "damage to a made town's gutter or code costs only that, and the player is told once" {
  set_time_limit(120s)
  code = code_of(finished(ember_lane(minimum: 4)))
  won: List<Gutter> = [Gutter(1, 0, :right)]
  var shelf = Shelf { last: :made(code) }
  shelf.visits[code_of(finished(ember_lane()))] = Visit { gutters: won, best: 1, best_gutters: won }
  shelf.visits[code] = Visit { gutters: [Gutter(4, 0, :down), Gutter(4, 1, :down)] }
  gutter = `{"from":{"column":4,"row":1},"slope":"down"}`

  // The second gutter leads on from a roof, and the last code is of a town that can't be solved.
  (sound, junk) = each(
    (gutter, `{"from":{"column":4,"row":1,"slo`),
    (gutter, `{"from":{"column":2,"row":5},"slope":"down"}`),
    (code, code[1..]),
    (code, unsolvable_code()),
  )
  damaged = json.encode(shelf).replace(sound, junk)
  tab = open_blank_tab()
  tab.store(:local, "made_towns", damaged)
  for is_first_opening in [true, false] {
    if is_first_opening { tab.visit("/") } else { tab.reload() }
    expect tab.is_visible(partly_read) == is_first_opening
    expect tab.stored(:local, "made_towns.unread") == damaged
    if sound == gutter {
      expect gutter_path(tab) == "M380 100L380 154"
      expect made_towns(tab) == ["Ember Lane: ★ Solved in 1", "Ember Lane: Still gray"]
    } else {
      expect heading(tab) == "First Drops" and made_towns(tab) == ["Ember Lane: ★ Solved in 1"]
    }
  }
}
