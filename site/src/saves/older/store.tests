// Today's page, on the saves that older pages left.
import test_tabs { BrowserTab, css, open_blank_tab, open_tab }
import ../../atlas
import ../../drafting { code_with_waste, ember_lane, finished, two_roofs }
import ../../grid { Gutter }
import ../../playing {
  click_at, click_made_town, copied_link, draw, first_score, gutter_path, heading, let_it_rain,
  link_for, made_towns, open_draft, remove_town, supply, three_lengths, travel, win_in_three,
}
import ../../tour { tour }
import ../../town_code { code_of }
import ./forms { Visit }

with test_tabs

pub fn open_older_save(text: Str, key: Str = "progress") -> BrowserTab {
  tab = open_blank_tab()
  tab.store(:local, key, text)
  tab.visit("/")
  tab
}

fn save_with(town: Int, gutters: [Gutter]) -> Text {
  "\{\"last_town\":{town},\"visits\":[[{town},\{\"gutters\":{json.encode(gutters)}}]]}"
}

test "an older save's gutters stay cleared, and its win is My best until an equal one comes" {
  set_time_limit(120s)
  won = json.encode([Gutter(1, 0, :right), Gutter(7, 0, :left)])
  tab = open_older_save(
    "\{\"visits\":[[1,\{\"gutters\":{won},\"best\":2,\"best_gutters\":{won}}]]}"
  )
  tab.click("Clear")
  tab.reload()
  expect supply(tab) == "0 of 22 lengths used" and tab.count(css(".toast")) == 0
  expect first_score(tab) == "★ Solved in 2"
  tab.click("My best")
  expect gutter_path(tab) == "M140 100L220 154M620 100L540 154"

  tab.click("Clear")
  draw(tab, [(1, 3), (2, 4)])
  draw(tab, [(7, 0), (6, 1)])
  let_it_rain(tab)
  tab.click("Clear")
  tab.reload()
  tab.click("My best")
  expect gutter_path(tab) == "M140 262L220 316M620 100L540 154"
}

test "an older save keeps its star, and gains My best at its next win, even a longer one" {
  set_time_limit(120s)
  tab = open_older_save(`{"last_town":1,"visits":[[1,{"gutters":[],"best":2}]]}`)
  expect tab.count(css(".toast")) == 0 and not tab.is_visible("My best")
  expect first_score(tab) == "★ Solved in 2"
  win_in_three(tab)
  tab.click("Clear")
  tab.click("My best")
  expect gutter_path(tab) == three_lengths and first_score(tab) == "★ Solved in 2"
}

test "an older save's gutters can be built on, taken down and brought back by Undo" {
  tab = open_older_save(save_with(1, [Gutter(7, 0, :left), Gutter(4, 0, :right)]))
  expect gutter_path(tab) == "M620 100L540 154M380 100L460 154" and tab.is_disabled("Undo")
  click_at(tab, 4.5, 0.5)
  expect gutter_path(tab) == "M620 100L540 154"
  tab.click("Undo")
  draw(tab, [(1, 0), (2, 1)])
  tab.reload()
  expect gutter_path(tab) == "M620 100L540 154M380 100L460 154M140 100L220 154"
}

test "the gutters that an older page saves in another tab show at once, in any town of the tour" {
  set_time_limit(120s)
  tab = open_tab("/")
  for i, puzzle in tour {
    travel(tab, "{i + 1}. {puzzle.name}")
    for gutters in [puzzle.solution[1..], puzzle.solution[..]] {
      tab.store(:local, "progress", save_with(i + 1, gutters))
      expect supply(tab).starts_with("{gutters.size} of ") and tab.count(css(".toast")) == 0
    }

    expect tab.is_disabled("Hint")
  }
}

test "an older save's gutters still win an invented town" {
  number = each(26, 1000, 1_000_000_000_000)
  puzzle = atlas.puzzle_at(number)
  tab = open_older_save(save_with(number, puzzle.solution))
  let_it_rain(tab)
  expect heading(tab) == puzzle.name
  expect tab.texts(css(".victory p")) == ["★ {puzzle.par()} lengths, right on par."]
}

test "an older save's score under par earns a star, and only a solved town puts the next on the map" {
  tab = open_tab("/")
  tab.store(:local, "progress", `{"visits":[[13,{"best":11}],[14,{}]]}`)
  tab.click("Towns")
  expect tab.texts(css(".tile small"))[12..] == ["★ Solved in 11", "Still gray"]
}

test "an older save that was left in the workshop opens there, until something else is chosen" {
  tab = open_older_save(`{"last":"workshop"}`, key: "made_towns")
  expect heading(tab) == "Workshop" and tab.count(css(".toast")) == 0
  travel(tab, "3. Two Forks")
  tab.reload()
  expect heading(tab) == "Two Forks"
}

test "an older save's made towns open as they were left, and stay ahead of new ones" {
  set_time_limit(120s)
  codes = ["Ember Lane", "Coal Yard"].map(name => code_of(finished(ember_lane(name))))
  older = Shelf { visits: Map.of(codes, code => (code, Visit {})), last: :made(codes[1]) }
  tab = open_older_save(json.encode(older), key: "made_towns")
  expect heading(tab) == "Coal Yard"
  for name in ["Ash Row", "Ember Lane"] { tab.visit(link_for(ember_lane(name))) }
  tab.reload()
  expect heading(tab) == "Ember Lane" and tab.count(css(".toast")) == 0
  expect made_towns(tab)
    == ["Ember Lane: Still gray", "Coal Yard: Still gray", "Ash Row: Still gray"]
}

test "a town in an older save is removed with its progress, old and new" {
  set_time_limit(120s)
  code = code_of(finished(ember_lane()))
  tab = open_tab("/")
  tab.store(:local, "made_towns", "\{\"visits\":\{\"{code}\":\{\"best\":3}}}")
  travel(tab, "Ember Lane")
  draw(tab, [(1, 0), (2, 1)])
  let_it_rain(tab)
  remove_town(tab, "Ember Lane")
  tab.reload()
  expect made_towns(tab) == []
  tab.visit(link_for(ember_lane()))
  expect made_towns(tab) == ["Ember Lane: Still gray"] and supply(tab) == "0 of 3 lengths used"
}

test "an older save's town with wasted lengths keeps its par and star, beside the new one" {
  set_time_limit(120s)
  tab = open_draft(two_roofs().with_gutters([Gutter(1, 0, :right), Gutter(7, 0, :left)]))
  older = "\{\"visits\":\{\"{code_with_waste}\":\{\"best\":13}},\"last\":\"workshop\"}"
  tab.store(:local, "made_towns", older, is_heard: false)
  tab.reload()
  tab.click("Finish")
  expect made_towns(tab) == ["Two Roofs: ★ Solved in 13", "Two Roofs: Still gray"]
  tab.click("Towns")
  click_made_town(tab, 1)
  expect supply(tab) == "0 of 15 lengths used" and tab.is_visible("★ Par 13")
  tab.click("Copy link")
  expect copied_link(tab) == "/#town={code_with_waste}"
  expect tab.stored(:local, "made_towns.unread") is none
}
