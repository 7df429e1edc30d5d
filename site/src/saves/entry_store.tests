import json
import test_tabs { BrowserTab, css, open_blank_tab, open_tab }
import ../drafting { ember_lane, finished, unsolvable_code }
import ../grid { Gutter }
import ../playing {
  board, draw, first_score, gutter_path, gutters_key, heading, let_it_rain, link_for, made_towns,
  open_draft, open_workshop, partly_read, remove_town, solve_first_town, supply, travel,
}
import ../town_code { code_of }

with test_tabs

const not_saved = "Your changes couldn't be saved on this device."

fn open_links(names: [Str]) -> BrowserTab {
  tab = open_tab("/")
  for name in names { tab.visit(link_for(ember_lane(name))) }
  tab
}

test "made towns are listed in the order that they were added" {
  set_time_limit(120s)
  tab = open_links(["Elm", "Dogwood", "Cedar"])
  for name in ["Elm", "Dogwood"] { remove_town(tab, name) }
  for name in ["Birch", "Ash", "Cedar"] { tab.visit(link_for(ember_lane(name))) }
  tab.reload()
  expect made_towns(tab) == ["Cedar: Still gray", "Birch: Still gray", "Ash: Still gray"]
}

test "a damaged listing or choice costs no town, and the player is told once" {
  set_time_limit(120s)
  tab = open_links(["Ash", "Birch"])
  (key, damaged, opened) = each(
    ("entry/last_choice", `{"made":"hE8`, "First Drops"),
    ("entry/listing/{code_of(finished(ember_lane("Ash")))}", "x1", "Birch"),
    ("entry/listing/{unsolvable_code()}", "3", "Birch"),
  )
  tab.store(:local, key, damaged, is_heard: false)
  for is_first_opening in [true, false] {
    tab.reload()
    expect tab.is_visible(partly_read) == is_first_opening and heading(tab) == opened
    expect tab.stored(:local, "{key}.unread") == damaged
    expect made_towns(tab) == ["Ash: Still gray", "Birch: Still gray"]
  }
}

test "if the last choice is damaged, the last numbered town opens, and the player is told once" {
  set_time_limit(120s)
  first = open_tab("/")
  travel(first, "3. Two Forks")
  open_workshop(first)
  first.close()
  tab = open_blank_tab()
  tab.store(:local, "entry/last_choice", "x")
  tab.visit("/")
  expect heading(tab) == "Two Forks" and tab.is_visible(partly_read)
  tab.reload()
  expect heading(tab) == "Two Forks" and tab.count(css(".toast")) == 0
}

test "a draft that can't be saved is reported once, and saved whole when there's room" {
  set_time_limit(120s)
  tab = open_draft(ember_lane(minimum: 1))
  tab.set_storage_full(true)
  for row in [0, 1] { draw(tab, [(4, row), (4, row + 1)]) }
  expect supply(tab) == "3 of 30 lengths used"
  expect tab.is_visible(not_saved) and tab.count(css(".toast")) == 1
  tab.set_storage_full(false)
  draw(tab, [(4, 2), (4, 3)])
  expect tab.count(css(".toast")) == 0
  tab.reload()
  expect heading(tab) == "Workshop" and supply(tab) == "4 of 30 lengths used"
}

test "a failed save is reported once, and made good by the next that there's room for" {
  set_time_limit(120s)
  tab = open_tab("/")
  tab.set_storage_full(true)
  tab.visit(link_for(ember_lane()))
  tab.press_in(board, "s")
  expect tab.is_visible(not_saved) and tab.count(css(".toast")) == 1
  tab.set_storage_full(false)
  tab.press_in(board, "s")
  expect not tab.is_visible(not_saved)
  tab.reload()
  expect heading(tab) == "Ember Lane" and supply(tab) == "2 of 3 lengths used"
}

test "a damaged gutter costs only itself, in either kind of town, and the player is told once" {
  set_time_limit(120s)
  tab = open_links(["Ash"])
  draw(tab, [(4, 0), (4, 2)])
  travel(tab, "1. First Drops")
  draw(tab, [(4, 0), (4, 2)])
  (id, name) = each(("1", "1. First Drops"), (code_of(finished(ember_lane("Ash"))), "Ash"))

  // The second leads on from a roof.
  junk = each(`{"from":{"column":4,"row":1,"slo`, json.encode(Gutter(2, 5, :down)))
  key = gutters_key(id)
  damaged = (tab.stored(:local, key) else "").replace(json.encode(Gutter(4, 1, :down)), junk)
  tab.store(:local, key, damaged, is_heard: false)
  for is_first_opening in [true, false] {
    tab.reload()
    for town in ["1. First Drops", "Ash"] {
      travel(tab, town)
      expect supply(tab).starts_with(if town == name { "1 of" } else { "2 of" })
    }

    expect tab.is_visible(partly_read) == is_first_opening
    expect tab.stored(:local, "{key}.unread") == damaged
  }
}

test "a damaged win keeps its score, and the next win gives My best back" {
  set_time_limit(120s)
  tab = open_tab("/")
  solve_first_town(tab)
  let_it_rain(tab)
  tab.click("Stop the rain")
  tab.store(:local, "entry/win/1/2", each("[\{", json.encode([Gutter(1, 0, :right)])))
  expect tab.is_visible(partly_read) and not tab.is_visible("My best")
  draw(tab, [(0, 0), (0, 1)])
  let_it_rain(tab)
  tab.click("Clear")
  tab.click("My best")
  expect supply(tab) == "3 of 22 lengths used" and first_score(tab) == "★ Solved in 2"
}

test "damage that a move is about to replace is put aside first" {
  tab = open_tab("/")
  tab.store(:local, gutters_key("1"), "[x", is_heard: false)
  tab.press_in(board, "s")
  expect tab.is_visible(partly_read) and tab.stored(:local, "{gutters_key("1")}.unread") == "[x"
  expect gutter_path(tab) == "M380 100L380 154"
}
