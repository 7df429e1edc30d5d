import json
import test_tabs { css, open_blank_tab, open_tab }
import ../drafting { ember_lane, finished, unsolvable_code }
import ../grid { Gutter }
import ../playing {
  board, draw, first_score, gutter_path, gutters_key, heading, let_it_rain, made_towns, open_links,
  open_workshop, partly_read, solve_first_town, supply, travel,
}
import ../town_code { code_of }

with test_tabs

test "a damaged listing or choice costs no town, and the player is told once" {
  set_time_limit(120s)
  tab = open_links(["Ash", "Birch"])
  (key, damaged, opened) = each(
    ("entry/last_choice", `{"made":"hE8`, "First Drops"),
    ("entry/listing/{code_of(finished(ember_lane("Ash")))}", "x1", "Birch"),
    ("entry/listing/{unsolvable_code()}", "3", "Birch"),
  )
  tab.store(:local, key, damaged, is_heard: false)
  for is_first_opening in [true, false] {
    tab.reload()
    expect tab.is_visible(partly_read) == is_first_opening and heading(tab) == opened
    expect tab.stored(:local, "{key}.unread") == damaged
    expect made_towns(tab) == ["Ash: Still gray", "Birch: Still gray"]
  }
}

test "if the last choice is damaged, the last numbered town opens, and the player is told once" {
  set_time_limit(120s)
  first = open_tab("/")
  travel(first, "3. Two Forks")
  open_workshop(first)
  first.close()
  tab = open_blank_tab()
  tab.store(:local, "entry/last_choice", "x")
  tab.visit("/")
  expect heading(tab) == "Two Forks" and tab.is_visible(partly_read)
  tab.reload()
  expect heading(tab) == "Two Forks" and tab.count(css(".toast")) == 0
}

test "a damaged gutter costs only itself, in either kind of town, and the player is told once" {
  set_time_limit(120s)
  tab = open_links(["Ash"])
  draw(tab, [(4, 0), (4, 2)])
  travel(tab, "1. First Drops")
  draw(tab, [(4, 0), (4, 2)])
  (id, name) = each(("1", "1. First Drops"), (code_of(finished(ember_lane("Ash"))), "Ash"))

  // The second leads on from a roof.
  junk = each(`{"from":{"column":4,"row":1,"slo`, json.encode(Gutter(2, 5, :down)))
  key = gutters_key(id)
  damaged = (tab.stored(:local, key) else "").replace(json.encode(Gutter(4, 1, :down)), junk)
  tab.store(:local, key, damaged, is_heard: false)
  for is_first_opening in [true, false] {
    tab.reload()
    for town in ["1. First Drops", "Ash"] {
      travel(tab, town)
      expect supply(tab).starts_with(if town == name { "1 of" } else { "2 of" })
    }

    expect tab.is_visible(partly_read) == is_first_opening
    expect tab.stored(:local, "{key}.unread") == damaged
  }
}

test "a damaged win keeps its score, and the next win gives My best back" {
  set_time_limit(120s)
  tab = open_tab("/")
  solve_first_town(tab)
  let_it_rain(tab)
  tab.click("Stop the rain")
  tab.store(:local, "entry/win/1/2", each("[\{", json.encode([Gutter(1, 0, :right)])))
  expect tab.is_visible(partly_read) and not tab.is_visible("My best")
  draw(tab, [(0, 0), (0, 1)])
  let_it_rain(tab)
  tab.click("Clear")
  tab.click("My best")
  expect supply(tab) == "3 of 22 lengths used" and first_score(tab) == "★ Solved in 2"
}

test "damage that a move is about to replace is put aside first" {
  tab = open_tab("/")
  tab.store(:local, gutters_key("1"), "[x", is_heard: false)
  tab.press_in(board, "s")
  expect tab.is_visible(partly_read) and tab.stored(:local, "{gutters_key("1")}.unread") == "[x"
  expect gutter_path(tab) == "M380 100L380 154"
}
