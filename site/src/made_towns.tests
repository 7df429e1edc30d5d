// The made towns that Towns lists, and removing them.
import test_tabs { BrowserTab, css, open_tab }
import ./drafting { ember_lane }
import ./playing {
  click_made_town, copied_link, draw, first_score, gutter_path, heading, let_it_rain, link_for,
  made_towns, open_links, remove_town, saves, supply, travel,
}

with test_tabs

const remove_button = "[aria-label^=Remove]"

// The first has a star and a minimum of 8. The second is open, and has a minimum of 4.
fn two_ember_lanes() -> BrowserTab {
  tab = open_tab(link_for(ember_lane()))
  draw(tab, [(1, 0), (2, 1)])
  let_it_rain(tab)
  tab.visit(link_for(ember_lane(minimum: 4)))
  tab
}

test "each made town has its own tile and link, and a link that's opened again adds nothing" {
  set_time_limit(120s)
  tab = two_ember_lanes()
  tab.click("Copy link")
  expect copied_link(tab) == link_for(ember_lane(minimum: 4))
    and tab.is_visible("The link is copied.")
  tab.click("Towns")
  click_made_town(tab, 1, "[aria-label^=Copy]")
  expect copied_link(tab) == link_for(ember_lane())
  click_made_town(tab, 1)
  expect tab.texts(css(".minimum")) == ["8+"] and supply(tab) == "1 of 3 lengths used"
  tab.visit(link_for(ember_lane()))
  expect made_towns(tab) == ["Ember Lane: ★ Solved in 1", "Ember Lane: Still gray"]
  expect first_score(tab) == "Still gray"
}

test "made towns are listed in the order that they were added" {
  set_time_limit(120s)
  tab = open_links(["Elm", "Dogwood", "Cedar"])
  for name in ["Elm", "Dogwood"] { remove_town(tab, name) }
  for name in ["Birch", "Ash", "Cedar"] { tab.visit(link_for(ember_lane(name))) }
  tab.reload()
  expect made_towns(tab) == ["Cedar: Still gray", "Birch: Still gray", "Ash: Still gray"]
}

test "a town is only removed after a yes, and every tab that had it open goes to town 1" {
  set_time_limit(120s)
  tab = two_ember_lanes()
  draw(tab, [(4, 0), (4, 1)])
  other = open_tab("/")
  before = saves(tab)
  tab.click("Towns")
  click_made_town(tab, 2, remove_button)
  tab.click("Cancel")
  expect saves(tab) == before and supply(other) == "1 of 3 lengths used"
  tab.click("Close")
  remove_town(tab, "Ember Lane", position: 2)
  expect heading(tab) == "First Drops" and heading(other) == "First Drops"
  tab.reload()
  expect heading(tab) == "First Drops" and made_towns(tab) == ["Ember Lane: ★ Solved in 1"]
  travel(tab, "Ember Lane")
  expect gutter_path(tab) == "M140 100L220 154"

  // Its progress went with it.
  tab.visit(link_for(ember_lane(minimum: 4)))
  expect supply(tab) == "0 of 3 lengths used"
}

test "removing a town that isn't open leaves the player where they are" {
  set_time_limit(120s)
  tab = two_ember_lanes()
  draw(tab, [(4, 0), (4, 1)])
  remove_town(tab, "Ember Lane", position: 1)
  expect tab.is_enabled("Undo")
  tab.reload()
  expect tab.texts(css(".minimum")) == ["4+"] and gutter_path(tab) == "M380 100L380 154"
  expect made_towns(tab) == ["Ember Lane: Still gray"]
}

test "on a phone, Remove's question shows all of a long name that has no spaces" {
  name = "W".repeat(30)
  tab = open_tab(link_for(ember_lane(name)))
  tab.resize(390, 800)
  tab.click("Towns")
  click_made_town(tab, 1, remove_button)
  (box, question) = (css("[role=alertdialog]"), css("[role=alertdialog] h2"))
  expect tab.texts(question) == ["Remove {name}?"]
  expect not tab.overflows_horizontally(box) and not tab.overflows_horizontally(question)
  (outer, inner) = (tab.bounding_box(box), tab.bounding_box(question))
  expect 0.0 <= outer.x <= inner.x and inner.x + inner.width <= outer.x + outer.width <= 390.0
}
