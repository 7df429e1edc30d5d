import random
import test_tabs { BrowserTab, css, open_tab }
import ../draft { Change }
import ../drafting { drafted, ember_lane, orange_gutters, two_roofs }
import ../grid { Gutter, Peg }
import ../playing {
  board, click_at, click_made_town, copied_link, draw, first_score, gutter_path, gutters_key,
  heading, let_it_rain, link_for, made_towns, name_town, open_draft, open_workshop, partly_read,
  readiness, remove_town, solve_first_town, supply, travel, wants,
}

with test_tabs

test "the draft begins empty, outlasts a reload and a trip, and can be started over" {
  set_time_limit(120s)
  tab = open_tab("/")
  open_workshop(tab)
  expect heading(tab) == "Workshop" and supply(tab) == "0 of 30 lengths used"
  for cloud in [
    ".red[transform='translate(140 100)']",
    ".yellow[transform='translate(380 100)']",
    ".blue[transform='translate(620 100)']",
  ] {
    expect tab.count(css(".cloud{cloud}")) == 1
  }

  expect tab.value("Spare lengths") == "2" and tab.count(css(".house")) == 0
  name_town(tab, "Harbor")
  tab.type("Spare lengths", "5")
  draw(tab, [(1, 0), (2, 1)])
  tab.reload()
  expect heading(tab) == "Workshop"
  travel(tab, "1. First Drops")
  expect gutter_path(tab) == ""
  open_workshop(tab)
  tab.click("Start over")
  expect tab.value("Town's name") == ""
    and tab.value("Spare lengths") == "2"
    and gutter_path(tab) == ""
  tab.click("Undo")
  expect tab.value("Town's name") == "Harbor" and tab.value("Spare lengths") == "5"
  expect gutter_path(tab) == "M140 100L220 154"
}

test "a name that's refused changes nothing, and one that's taken is one step for Undo" {
  tab = open_draft(ember_lane())
  refused = each("", "   ", "x".repeat(31))
  name_town(tab, refused)
  expect tab.is_visible("A name needs 1 to 30 characters, and can't be all spaces.")
  expect tab.value("Town's name") == refused and tab.is_disabled("Undo")
  name_town(tab, "Cinder Row")
  tab.click("Undo")
  expect tab.value("Town's name") == "Ember Lane" and tab.is_disabled("Undo")
}

test "Start over clears a refused name, even from a draft that had none" {
  tab = open_draft(drafted([:add_house(Peg(2, 5))]))
  name_town(tab, "x".repeat(31))
  tab.click("Start over")
  expect tab.value("Town's name") == ""
  expect readiness(tab) == "The town needs a name. The town needs a house."
}

test "the workshop has rain and 30 lengths, but no hints or scores" {
  set_time_limit(120s)
  tab = open_draft(ember_lane())
  let_it_rain(tab)
  tab.press("h")
  expect tab.count(css(".house.satisfied")) == 1
    and tab.count(css(".victory, .hint, .within-par")) == 0
  expect not tab.is_visible("Hint") and not tab.is_visible("My best")
  for column in [5, 6, 8] { draw(tab, [(column, 0), (column, 11)]) }
  expect supply(tab) == "30 of 30 lengths used" and tab.has_text(css(".toast"), "out of gutter")
  expect first_score(tab) == "Still gray"
}

test "Ember Lane is built, finished once it's solved, and opened by its link in a new browser" {
  set_time_limit(120s)
  tab = open_tab("/")
  open_workshop(tab)
  tab.click("Finish")
  expect tab.is_visible("Not yet. The town needs a name. The town needs a house.")
  name_town(tab, "Ember Lane")
  tab.click("House")
  click_at(tab, 2.0, 5.0)
  tab.type("Buckets at least for Bakery", "8")
  tab.click("Set order")
  tab.click("Finish")
  expect tab.is_visible("Not yet. The gutters don't satisfy every house.")
    and heading(tab) == "Workshop"
  tab.click("Gutters")
  draw(tab, [(1, 0), (2, 1)])
  expect tab.texts(css("#readiness")) == ["Ready, with par 1 and a limit of 3."]
  tab.click("Finish")
  tab.click("Copy link")

  // link.tests plays the town of this very link.
  expect copied_link(tab) == link_for(ember_lane())
  for shown in [tab, open_tab(copied_link(tab), browser: "friend")] {
    expect heading(shown) == "Ember Lane" and wants(shown) == "Wants pure red, at least 8 buckets"
    expect supply(shown) == "0 of 3 lengths used" and shown.is_visible("★ Par 1")
    expect shown.is_disabled("Undo")
  }
}

const wrong_name = "A name needs 1 to 30 characters, and can't be all spaces."

test "a town that's finished just after a refusal opens with none on show" {
  set_time_limit(120s)
  tab = open_draft(ember_lane(minimum: 1))
  tab.type("Buckets at least for Bakery", "4")
  tab.click("Finish")
  expect tab.is_visible("Not yet. The Bakery's order is typed but not set.")
  tab.click("Set order")
  tab.click("Finish")
  expect heading(tab) == "Ember Lane" and wants(tab) == "Wants pure red, at least 4 buckets"
  expect tab.count(css(".toast")) == 0
}

test "a refused name stays in its field, and holds up Finish until it's corrected" {
  set_time_limit(120s)
  tab = open_draft(ember_lane())
  for name in ["The Long and Winding Gutter Road", ""] {
    tab.type("Town's name", name)
    for _ in 0..2 {
      tab.click("Finish")
      expect heading(tab) == "Workshop" and tab.value("Town's name") == name
      expect readiness(tab) == wrong_name and tab.is_visible("Not yet. {wrong_name}")
    }
  }

  expect made_towns(tab) == []
  tab.type("Town's name", "The Long and Winding Gutter")
  tab.click("Finish")
  expect heading(tab) == "The Long and Winding Gutter" and tab.count(css(".toast")) == 0
}

test "a refused name and an unset order are both named, and both go on leaving the workshop" {
  set_time_limit(120s)
  tab = open_draft(ember_lane(minimum: 1))
  name_town(tab, "The Long and Winding Gutter Road")
  tab.type("Buckets at least for Bakery", "4")
  expect readiness(tab) == "{wrong_name} The Bakery's order is typed but not set."
  travel(tab, "1. First Drops")
  open_workshop(tab)
  expect tab.value("Town's name") == "Ember Lane"
    and tab.value("Buckets at least for Bakery") == "1"
  expect readiness(tab) == "Ready, with par 1 and a limit of 3."
}

test "whatever is typed or refused first, Finish gives what the fields show, or is refused" {
  set_time_limit(120s)
  (name_field, minimum_field) = ("Town's name", "Buckets at least for Bakery")
  good_names: List<Text> = ["Ember Lane", " Ash ", "x".repeat(30)]
  names = good_names + ["", "  ", "x".repeat(31)]
  tab = open_draft(ember_lane())
  tab.resize(1280, 1100)
  var rng = random.new(each(0..3)), finishes = 0
  for _ in 0..10 {
    for _ in 0..3 {
      match rng.below(8) {
        0 | 1 => tab.type(name_field, names[rng.below(names.size)])
        2 => name_town(tab, names[rng.below(names.size)])
        3 => tab.type(minimum_field, ["4", "8", "25"][rng.below(3)])
        4 => tab.click("Set order")
        5 => tab.click("Order what arrives")
        6 => tab.press_in(board, "ctrl+z")
        else => draw(tab, [(3, 4), (3, 1)])
      }
    }

    name = tab.value(name_field)
    order = "Wants pure red, at least {tab.value(minimum_field)} buckets"
    can_finish = good_names.has(name) and wants(tab) == order

    // On some phones, a tap on a button leaves the focus in the field.
    if rng.below(2) == 0 { tab.click("Finish") } else { tab.fire_event("Finish", "click") }
    if can_finish {
      expect heading(tab) == name.trim() and wants(tab) == order and tab.count(css(".toast")) == 0
      finishes += 1
      open_workshop(tab)
    } else {
      expect heading(tab) == "Workshop" and tab.has_text(css(".toast"), "Not yet.")
      expect not readiness(tab).starts_with("Ready")
    }

    expect tab.value(name_field) == name
  }

  expect 0 < finishes < 10
}

test "with no spare lengths, the limit is par" {
  tab = open_draft(drafted([:rename("Orange Row"), :add_house(Peg(3, 8))], orange_gutters))
  tab.click("Order what arrives")
  tab.type("Spare lengths", "0")
  tab.click("Finish")
  expect supply(tab) == "0 of 4 lengths used" and tab.is_visible("★ Par 4")
}

// Presses Hint that many times, after which it has to be disabled, and reads back the outlines.
fn expect_hints(tab: BrowserTab, lines: [Str]) {
  for _ in lines { tab.click("Hint") }
  expect tab.is_disabled("Hint") and tab.count(css(".hint")) == lines.size
  for line in lines { expect tab.count(css(".hint[d='{line}']")) == 1 }
}

test "drags to two roofs hang 13 lengths, which the draft keeps, and give par 2" {
  set_time_limit(120s)
  tab = open_draft(two_roofs())
  draw(tab, [(1, 0), (2, 5)])
  draw(tab, [(7, 0), (6, 8)])
  expect readiness(tab)
    == "Ready, with par 2 and a limit of 4. 11 lengths are wasted, and won't count."
  tab.click("Finish")
  tab.click("Copy link")
  for shown in [tab, open_tab(copied_link(tab), browser: "friend")] {
    expect supply(shown) == "0 of 4 lengths used" and shown.is_visible("★ Par 2")
    expect_hints(shown, ["M140 100L220 154", "M620 100L540 154"])
  }

  open_workshop(tab)
  expect supply(tab) == "13 of 30 lengths used"
}

test "a fork's arm counts in par even if it runs straight down" {
  set_time_limit(120s)
  changes: List<Change> = [
    :rename("Orange Row"), :add_house(Peg(3, 8)), :set_order("Bakery", 2, 1, 0, 12), :set_spare(0),
  ]
  wasted = [Gutter(4, 0, :down), Gutter(3, 2, :down), Gutter(0, 3, :right)]
  tab = open_draft(drafted(changes, orange_gutters + wasted))
  expect readiness(tab)
    == "Ready, with par 4 and a limit of 4. 3 lengths are wasted, and won't count."
  tab.click("Finish")
  expect supply(tab) == "0 of 4 lengths used" and tab.is_visible("★ Par 4")
  expect_hints(tab, [
    "M140 100L220 154", "M220 154L300 208", "M380 154L300 208", "M380 154L380 208",
  ])
}

test "a length that only leads to another drain counts, and nothing is said of waste" {
  tab = open_draft(ember_lane().with_gutters([Gutter(1, 0, :right), Gutter(7, 0, :right)]))
  expect readiness(tab) == "Ready, with par 2 and a limit of 4."
  tab.click("Finish")
  expect supply(tab) == "0 of 4 lengths used" and tab.is_visible("★ Par 2")
}

test "a wasted length doesn't make a second town, but it counts in play" {
  set_time_limit(120s)
  tab = open_draft(ember_lane())
  tab.click("Finish")
  draw(tab, [(1, 0), (2, 1)])
  let_it_rain(tab)
  tab.click("Copy link")
  first_link = copied_link(tab)
  open_workshop(tab)
  draw(tab, [(2, 1), (2, 2)])
  expect readiness(tab)
    == "Ready, with par 1 and a limit of 3. 1 length is wasted, and won't count."
  tab.click("Finish")
  tab.click("Copy link")
  expect copied_link(tab) == first_link and made_towns(tab) == ["Ember Lane: ★ Solved in 1"]
  draw(tab, [(1, 0), (2, 1), (2, 2)])
  let_it_rain(tab)
  expect tab.texts(css(".victory p")) == ["2 lengths. Do it in 1 for a star."]
}

test "a town that needs no gutters can't be finished" {
  changes: List<Change> = [:rename("Idle"), :add_house(Peg(4, 8)), :set_order("Bakery", 0, 1, 0, 8)]
  tab = open_draft(drafted(changes, [Gutter(1, 0, :right)]))
  let_it_rain(tab)
  tab.click("Finish")
  expect tab.count(css(".house.satisfied")) == 1 and heading(tab) == "Workshop"
  expect tab.is_visible("Not yet. The rain solves this town with no gutters at all.")
  expect made_towns(tab) == []
}

test "a draft that's changed and finished again is a second town, which leaves the first alone" {
  set_time_limit(120s)
  tab = open_draft(ember_lane())
  tab.click("Finish")
  draw(tab, [(1, 0), (2, 1)])
  let_it_rain(tab)
  open_workshop(tab)
  tab.type("Buckets at least for Bakery", "4")
  tab.click("Set order")
  tab.click("Finish")
  expect wants(tab) == "Wants pure red, at least 4 buckets"
  tab.visit(link_for(ember_lane()))
  expect made_towns(tab) == ["Ember Lane: ★ Solved in 1", "Ember Lane: Still gray"]
  remove_town(tab, "Ember Lane", position: 2)
  expect made_towns(tab) == ["Ember Lane: ★ Solved in 1"]
  expect wants(tab) == "Wants pure red, at least 8 buckets" and supply(tab) == "1 of 3 lengths used"
}

test "the same draft finished twice is one town, which opens bare but has lost nothing" {
  set_time_limit(120s)
  tab = open_draft(ember_lane())
  tab.click("Finish")
  draw(tab, [(1, 3), (2, 4)])
  let_it_rain(tab)
  draw(tab, [(8, 0), (8, 1)])
  open_workshop(tab)
  tab.click("Finish")
  expect supply(tab) == "0 of 3 lengths used" and tab.is_enabled("My best")
  expect made_towns(tab) == ["Ember Lane: ★ Solved in 1"]
  tab.click("Undo")
  expect gutter_path(tab) == "M140 262L220 316M700 100L700 154"
}

test "clicking about the workshop at random breaks nothing" {
  set_time_limit(120s)
  open_draft(ember_lane()).run_random_steps(60)
}

test "a name that looks like a save or like markup is only a name, even when a save is damaged" {
  set_time_limit(120s)
  name = `[2,{"best":1}] <b>é`
  tab = open_draft(ember_lane())
  name_town(tab, name)
  tab.click("Finish")
  draw(tab, [(1, 3), (2, 4)])
  let_it_rain(tab)
  tab.click("Copy link")
  expect heading(tab) == name and heading(open_tab(copied_link(tab), browser: "friend")) == name
  travel(tab, "1. First Drops")
  solve_first_town(tab)
  key = gutters_key("1")
  damaged = (tab.stored(:local, key) else "").replace(`"slope":"left"}`, `"slope":"le`)
  tab.store(:local, key, damaged, is_heard: false)
  tab.reload()
  expect tab.is_visible(partly_read) and gutter_path(tab) == "M140 100L220 154"
  expect made_towns(tab) == ["{name}: ★ Solved in 1"]
  tab.click("Towns")
  expect tab.texts(css(".tile small"))[1] == "Still gray" and tab.count(css("b")) == 0
  click_made_town(tab, 1)
  expect heading(tab) == name and gutter_path(tab) == "M140 262L220 316"
  open_workshop(tab)
  expect tab.value("Town's name") == name and gutter_path(tab) == "M140 100L220 154"
  expect wants(tab) == "Wants pure red, at least 8 buckets"
}

test "Finish leaves the news of a damaged save on show" {
  tab = open_draft(ember_lane())
  tab.store(:local, "progress", "\{")
  tab.click("Finish")
  expect heading(tab) == "Ember Lane" and tab.is_visible(partly_read)
}
