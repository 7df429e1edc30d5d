import test_tabs { css, open_tab }
import ../drafting { ember_lane }
import ../playing {
  draw, first_score, gutter_path, heading, let_it_rain, name_town, open_draft, open_workshop,
  supply, travel,
}

with test_tabs

test "the draft begins empty, outlasts a reload and a trip, and can be started over" {
  set_time_limit(120s)
  tab = open_tab("/")
  open_workshop(tab)
  expect heading(tab) == "Workshop" and supply(tab) == "0 of 30 lengths used"
  for cloud in [
    ".red[transform='translate(140 100)']",
    ".yellow[transform='translate(380 100)']",
    ".blue[transform='translate(620 100)']",
  ] {
    expect tab.count(css(".cloud{cloud}")) == 1
  }

  expect tab.value("Spare lengths") == "2" and tab.count(css(".house")) == 0
  name_town(tab, "Harbor")
  tab.type("Spare lengths", "5")
  draw(tab, [(1, 0), (2, 1)])
  tab.reload()
  expect heading(tab) == "Workshop"
  travel(tab, "1. First Drops")
  expect gutter_path(tab) == ""
  open_workshop(tab)
  tab.click("Start over")
  expect tab.value("Town's name") == ""
    and tab.value("Spare lengths") == "2"
    and gutter_path(tab) == ""
  tab.click("Undo")
  expect tab.value("Town's name") == "Harbor" and tab.value("Spare lengths") == "5"
  expect gutter_path(tab) == "M140 100L220 154"
}

test "a name that's refused changes nothing, and one that's taken is one step for Undo" {
  tab = open_draft(ember_lane())
  name_town(tab, each("", "   ", "x".repeat(31)))
  expect tab.is_visible("A name needs 1 to 30 characters, and can't be all spaces.")
  expect tab.value("Town's name") == "Ember Lane" and tab.is_disabled("Undo")
  name_town(tab, "Cinder Row")
  tab.click("Undo")
  expect tab.value("Town's name") == "Ember Lane" and tab.is_disabled("Undo")
}

test "the workshop has rain and 30 lengths, but no hints or scores" {
  set_time_limit(120s)
  tab = open_draft(ember_lane())
  let_it_rain(tab)
  tab.press("h")
  expect tab.count(css(".house.satisfied")) == 1
    and tab.count(css(".victory, .hint, .within-par")) == 0
  expect not tab.is_visible("Hint") and not tab.is_visible("My best")
  for column in [5, 6, 8] { draw(tab, [(column, 0), (column, 11)]) }
  expect supply(tab) == "30 of 30 lengths used" and tab.has_text(css(".toast"), "out of gutter")
  expect first_score(tab) == "Still gray"
}

test "two tabs work on the one draft, and Undo can't erase the other's work" {
  set_time_limit(120s)
  first = open_draft(ember_lane())
  second = open_tab("/")
  draw(first, [(0, 0), (0, 1)])
  name_town(second, "Cinder Row")
  expect first.value("Town's name") == "Cinder Row" and first.is_disabled("Undo")
  expect supply(first) == "2 of 30 lengths used" and supply(second) == supply(first)
}
