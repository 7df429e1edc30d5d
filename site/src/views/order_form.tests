import test_tabs { BrowserTab, css, open_tab }
import ../drafting { drafted, ember_lane, four_forks, orange_gutters, two_roofs }
import ../grid { Gutter, Peg }
import ../playing {
  click_at, draw, heading, made_towns, open_draft, open_workshop, readiness, travel, wants,
}

with test_tabs

const fields: List<Text> = [
  "Parts of red for Bakery",
  "Parts of yellow for Bakery",
  "Parts of blue for Bakery",
  "Buckets at least for Bakery",
]

fn open_house(gutters: [Gutter]) -> BrowserTab {
  open_draft(drafted([:add_house(Peg(3, 8))], gutters))
}

fn type_order(tab: BrowserTab, numbers: [Str]) {
  for i, number in numbers { tab.type(fields[i], number) }
  tab.press("enter")
}

// `type` alone wouldn't empty a field that has a typo, since its value is blank already.
fn retype(tab: BrowserTab, field: Str, text: Str) {
  tab.press_in(field, "ctrl+a")
  tab.press("backspace")
  tab.type(field, text)
}

fn typed(tab: BrowserTab) -> List<Text> { fields.map(field => tab.value(field)) }

test "an order is what arrives or what's typed, in lowest terms, and is one step for Undo" {
  set_time_limit(120s)
  tab = open_house(orange_gutters)
  orange = "Wants 2 red : 1 yellow, at least 12 buckets"
  tab.click("Order what arrives")
  expect wants(tab) == orange and typed(tab) == ["2", "1", "0", "12"]
  type_order(tab, ["4", "2"])
  expect wants(tab) == orange and typed(tab) == ["2", "1", "0", "12"]
  tab.click("Undo")
  expect wants(tab) == "Wants pure red, at least 1 bucket" and typed(tab) == ["1", "0", "0", "1"]
  type_order(tab, ["4", "2", "", "12"])
  expect wants(tab) == orange and typed(tab) == ["2", "1", "0", "12"]
  tab.click("Undo")
  expect tab.is_disabled("Undo")
}

test "what arrives is rounded down, and is refused if it needs more than 8 parts" {
  set_time_limit(120s)
  tab = open_house(four_forks)
  tab.click("Order what arrives")
  expect wants(tab) == "Wants pure yellow, at least 1 bucket"
  draw(tab, [(1, 0), (3, 2)])
  tab.click("Order what arrives")
  expect tab.is_visible(
    "What arrives is 16 red : 3 yellow, but a recipe has at most 8 parts of a color."
  )
  expect wants(tab) == "Wants pure yellow, at least 1 bucket"
}

test "an order that's out of range is refused, and says why" {
  set_time_limit(120s)
  tab = open_house([])
  refused: List<(List<Str>, Text)> = [
    (["0", "0", "0", "1"], "can't all be 0"),
    (["1", "0", "0", "25"], "1 to 24"),
    (["9", "3", "0", "1"], "0 to 8"),
    (["1", "0", "0", "1.5"], "1 to 24"),
    (["1", "0.5", "0", "1"], "0 to 8"),
    (["1", "0", "0", ""], "1 to 24"),
  ]

  for (numbers, reason) in refused {
    type_order(tab, numbers)
    expect tab.has_text(css(".toast"), reason) and tab.is_disabled("Undo")
  }

  tab.click("Order what arrives")
  expect tab.has_text(css(".toast"), "Less than one bucket") and tab.is_disabled("Undo")
}

const ready = "Ready, with par 1 and a limit of 3."
const unset = "The Bakery's order is typed but not set."

test "Finish is refused until a typed order is set, or typed back" {
  set_time_limit(120s)
  tab = open_draft(ember_lane())
  tab.type(fields[3], "4")
  expect readiness(tab) == unset
  tab.click("Finish")
  expect tab.is_visible("Not yet. {unset}") and heading(tab) == "Workshop"
  expect made_towns(tab) == [] and typed(tab) == ["1", "0", "0", "4"]
  minimum = each(4, 8)
  if minimum == 4 { tab.click("Set order") } else { tab.type(fields[3], "8") }
  expect readiness(tab) == ready
  tab.click("Finish")
  expect heading(tab) == "Ember Lane" and wants(tab) == "Wants pure red, at least {minimum} buckets"
}

test "any field holds up Finish, even if Set order refuses it, unless its number is the same" {
  set_time_limit(120s)
  tab = open_draft(ember_lane())
  for (i, different, same) in [(0, "2", "1"), (1, "0.5", ""), (2, "9", "00"), (3, "", "08")] {
    tab.type(fields[i], different)
    expect readiness(tab) == unset
    tab.type(fields[i], same)
    expect readiness(tab) == ready
  }

  type_order(tab, ["1", "0", "0", "25"])
  expect tab.has_text(css(".toast"), "1 to 24") and readiness(tab) == unset
}

test "each house whose order isn't set is named, after whatever else is missing" {
  set_time_limit(120s)
  tab = open_draft(two_roofs())
  (unsolved, dairy) =
    ("The gutters don't satisfy every house.", "The Dairy's order is typed but not set.")
  tab.type("Parts of red for Dairy", "1")
  tab.type(fields[3], "4")
  expect readiness(tab) == "{unsolved} {unset} {dairy}"
  tab.press("enter")
  expect readiness(tab) == "{unsolved} {dairy}"
}

test "typing that's no longer in the fields doesn't hold up Finish" {
  set_time_limit(120s)
  tab = open_draft(ember_lane())
  tab.type(fields[3], "4")
  expect readiness(tab) == unset
  match each(0..6) {
    0 => tab.click("Order what arrives")
    1 => tab.reload()
    2 => {
      // This town has a Bakery too.
      travel(tab, "1. First Drops")
      open_workshop(tab)
    }
    3 => {
      tab.click("Start over")
      tab.click("Undo")
    }
    4 => {
      tab.click("Remove")
      click_at(tab, 2.0, 5.0)
      expect readiness(tab) == "The town needs a house."
      tab.click("Undo")
    }
    else => {
      other = open_tab("/")
      expect readiness(other) == ready
      type_order(other, ["1", "0", "0", "6"])
    }
  }

  expect readiness(tab) == ready
  minimum = tab.value(fields[3])
  tab.click("Finish")
  expect heading(tab) == "Ember Lane" and wants(tab) == "Wants pure red, at least {minimum} buckets"
}

test "a typo isn't a blank, so it holds up Finish until it's emptied or corrected" {
  set_time_limit(120s)
  tab = open_draft(ember_lane())
  for typo in ["2-", "1-2", "-", "e"] {
    tab.type(fields[1], typo)
    expect readiness(tab) == unset
    tab.click("Finish")
    expect tab.is_visible("Not yet. {unset}") and heading(tab) == "Workshop"
    tab.click("OK")
  }

  expect made_towns(tab) == []
  retype(tab, fields[1], each("", "00"))
  expect readiness(tab) == ready
  tab.click("Finish")
  expect heading(tab) == "Ember Lane" and wants(tab) == "Wants pure red, at least 8 buckets"
}

test "a field keeps its text and its caret while it's typed in, even through a typo" {
  tab = open_draft(ember_lane())
  tab.focus("Town's name")
  for key in ["home", "o", "x"] { tab.press(key) }
  expect tab.value("Town's name") == "oxEmber Lane"
  tab.focus(fields[3])
  for key in ["end", "-"] { tab.press(key) }
  expect tab.count(css("input:invalid")) == 1
  for key in ["backspace", "home", "0", "1"] { tab.press(key) }
  expect typed(tab) == ["1", "0", "0", "018"]
}

test "Set order refuses a typo, and the order stays" {
  tab = open_draft(ember_lane())
  type_order(tab, ["1", "2"])
  tab.type(fields[1], "3-")
  tab.click("Set order")
  expect tab.has_text(css(".toast"), "0 to 8 whole parts") and readiness(tab).ends_with(unset)
  expect wants(tab) == "Wants 1 red : 2 yellow, at least 8 buckets"
}

test "in any field, and whatever it held, text that's no number is never taken for one" {
  set_time_limit(120s)
  tab = open_draft(ember_lane())
  i = each(0..4)
  typos = ["-", "+", "e", "e-"].flat_map(mark => [mark, "0{mark}", "1{mark}"]) + [".", "1+1", "e1"]
  for n, typo in typos {
    // The browser gives the page the same text for a typo as for a blank.
    if n % 2 == 1 { tab.type(fields[i], "") }
    tab.type(fields[i], typo)
    expect readiness(tab) == unset
    tab.press("enter")
    expect tab.has_text(css(".toast"), if i == 3 { "1 to 24" } else { "0 to 8" })
    expect readiness(tab) == unset and tab.is_disabled("Undo")
    tab.click("OK")
    if n % 3 == 0 {
      tab.click("Order what arrives")
    } else {
      retype(tab, fields[i], ["1", "", "0", "8"][i])
    }

    expect readiness(tab) == ready
  }
}
