import json
import test_tabs { BrowserTab, css, open_blank_tab, open_tab }
import ./drafting { ember_lane, finished, unsolvable_code }
import ./grid { Gutter }
import ./playing {
  click_made_town, copied_link, draw, first_score, gutter_path, heading, let_it_rain, link_for,
  made_towns, partly_read, remove_town, saves, supply, travel,
}
import ./saves/older/forms { Shelf, Visit }
import ./town_code { code_of }

with test_tabs

const remove_button = "[aria-label^=Remove]"

// The first has a star and a minimum of 8. The second is open, and has a minimum of 4.
fn two_ember_lanes() -> BrowserTab {
  tab = open_tab(link_for(ember_lane()))
  draw(tab, [(1, 0), (2, 1)])
  let_it_rain(tab)
  tab.visit(link_for(ember_lane(minimum: 4)))
  tab
}

test "each made town has its own tile and link, and a link that's opened again adds nothing" {
  set_time_limit(120s)
  tab = two_ember_lanes()
  tab.click("Copy link")
  expect copied_link(tab) == link_for(ember_lane(minimum: 4))
    and tab.is_visible("The link is copied.")
  tab.click("Towns")
  click_made_town(tab, 1, "[aria-label^=Copy]")
  expect copied_link(tab) == link_for(ember_lane())
  click_made_town(tab, 1)
  expect tab.texts(css(".minimum")) == ["8+"] and supply(tab) == "1 of 3 lengths used"
  tab.visit(link_for(ember_lane()))
  expect made_towns(tab) == ["Ember Lane: ★ Solved in 1", "Ember Lane: Still gray"]
  expect first_score(tab) == "Still gray"
}

test "a town is only removed after a yes, and every tab that had it open goes to town 1" {
  set_time_limit(120s)
  tab = two_ember_lanes()
  draw(tab, [(4, 0), (4, 1)])
  other = open_tab("/")
  before = saves(tab)
  tab.click("Towns")
  click_made_town(tab, 2, remove_button)
  tab.click("Cancel")
  expect saves(tab) == before and supply(other) == "1 of 3 lengths used"
  tab.click("Close")
  remove_town(tab, "Ember Lane", position: 2)
  expect heading(tab) == "First Drops" and heading(other) == "First Drops"
  tab.reload()
  expect heading(tab) == "First Drops" and made_towns(tab) == ["Ember Lane: ★ Solved in 1"]
  travel(tab, "Ember Lane")
  expect gutter_path(tab) == "M140 100L220 154"

  // Its progress went with it.
  tab.visit(link_for(ember_lane(minimum: 4)))
  expect supply(tab) == "0 of 3 lengths used"
}

test "removing a town that isn't open leaves the player where they are" {
  set_time_limit(120s)
  tab = two_ember_lanes()
  draw(tab, [(4, 0), (4, 1)])
  remove_town(tab, "Ember Lane", position: 1)
  expect tab.is_enabled("Undo")
  tab.reload()
  expect tab.texts(css(".minimum")) == ["4+"] and gutter_path(tab) == "M380 100L380 154"
  expect made_towns(tab) == ["Ember Lane: Still gray"]
}

test "on a phone, Remove's question shows all of a long name that has no spaces" {
  name = "W".repeat(30)
  tab = open_tab(link_for(ember_lane(name)))
  tab.resize(390, 800)
  tab.click("Towns")
  click_made_town(tab, 1, remove_button)
  (box, question) = (css("[role=alertdialog]"), css("[role=alertdialog] h2"))
  expect tab.texts(question) == ["Remove {name}?"]
  expect not tab.overflows_horizontally(box) and not tab.overflows_horizontally(question)
  (outer, inner) = (tab.bounding_box(box), tab.bounding_box(question))
  expect 0.0 <= outer.x <= inner.x and inner.x + inner.width <= outer.x + outer.width <= 390.0
}

test "damage to a made town's gutter or code costs only that, and the player is told once" {
  set_time_limit(120s)
  code = code_of(finished(ember_lane(minimum: 4)))
  won: List<Gutter> = [Gutter(1, 0, :right)]
  var shelf = Shelf { last: :made(code) }
  shelf.visits[code_of(finished(ember_lane()))] = Visit { gutters: won, best: 1, best_gutters: won }
  shelf.visits[code] = Visit { gutters: [Gutter(4, 0, :down), Gutter(4, 1, :down)] }
  gutter = `{"from":{"column":4,"row":1},"slope":"down"}`

  // The second gutter leads on from a roof, and the last code is of a town that can't be solved.
  (sound, junk) = each(
    (gutter, `{"from":{"column":4,"row":1,"slo`),
    (gutter, `{"from":{"column":2,"row":5},"slope":"down"}`),
    (code, code[1..]),
    (code, unsolvable_code()),
  )
  damaged = json.encode(shelf).replace(sound, junk)
  tab = open_blank_tab()
  tab.store(:local, "made_towns", damaged)
  for is_first_opening in [true, false] {
    if is_first_opening { tab.visit("/") } else { tab.reload() }
    expect tab.is_visible(partly_read) == is_first_opening
    expect tab.stored(:local, "made_towns.unread") == damaged
    if sound == gutter {
      expect gutter_path(tab) == "M380 100L380 154"
      expect made_towns(tab) == ["Ember Lane: ★ Solved in 1", "Ember Lane: Still gray"]
    } else {
      expect heading(tab) == "First Drops" and made_towns(tab) == ["Ember Lane: ★ Solved in 1"]
    }
  }
}

test "made towns outlast a save of the numbered ones that can't be read at all" {
  set_time_limit(120s)
  tab = two_ember_lanes()
  tab.store(:local, "progress", "\{", is_heard: false)
  tab.reload()
  expect tab.is_visible(partly_read) and heading(tab) == "Ember Lane" and made_towns(tab).size == 2
}

test "an older save's made towns open as they were left, and stay ahead of new ones" {
  set_time_limit(120s)
  codes = ["Ember Lane", "Coal Yard"].map(name => code_of(finished(ember_lane(name))))
  shelf = Shelf { visits: Map.of(codes, code => (code, Visit {})), last: :made(codes[1]) }
  tab = open_blank_tab()
  tab.store(:local, "made_towns", json.encode(shelf))
  tab.visit("/")
  expect heading(tab) == "Coal Yard"
  for name in ["Ash Row", "Ember Lane"] { tab.visit(link_for(ember_lane(name))) }
  tab.reload()
  expect heading(tab) == "Ember Lane" and tab.count(css(".toast")) == 0
  expect made_towns(tab)
    == ["Ember Lane: Still gray", "Coal Yard: Still gray", "Ash Row: Still gray"]
}
