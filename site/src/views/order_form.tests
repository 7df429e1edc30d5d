import test_tabs { BrowserTab, css }
import ../drafting { drafted, four_forks, orange_gutters }
import ../grid { Gutter, Peg }
import ../playing { draw, open_draft, wants }

with test_tabs

const fields: List<Text> = [
  "Parts of red for Bakery",
  "Parts of yellow for Bakery",
  "Parts of blue for Bakery",
  "Buckets at least for Bakery",
]

fn open_house(gutters: [Gutter]) -> BrowserTab {
  open_draft(drafted([:add_house(Peg(3, 8))], gutters))
}

fn type_order(tab: BrowserTab, numbers: [Str]) {
  for i, number in numbers { tab.type(fields[i], number) }
  tab.press("enter")
}

fn typed(tab: BrowserTab) -> List<Text> { fields.map(field => tab.value(field)) }

test "an order is what arrives or what's typed, in lowest terms, and is one step for Undo" {
  set_time_limit(120s)
  tab = open_house(orange_gutters)
  orange = "Wants 2 red : 1 yellow, at least 12 buckets"
  tab.click("Order what arrives")
  expect wants(tab) == orange and typed(tab) == ["2", "1", "0", "12"]
  type_order(tab, ["4", "2"])
  expect wants(tab) == orange and typed(tab) == ["2", "1", "0", "12"]
  tab.click("Undo")
  expect wants(tab) == "Wants pure red, at least 1 bucket" and typed(tab) == ["1", "0", "0", "1"]
  type_order(tab, ["4", "2", "", "12"])
  expect wants(tab) == orange and typed(tab) == ["2", "1", "0", "12"]
  tab.click("Undo")
  expect tab.is_disabled("Undo")
}

test "what arrives is rounded down, and is refused if it needs more than 8 parts" {
  set_time_limit(120s)
  tab = open_house(four_forks)
  tab.click("Order what arrives")
  expect wants(tab) == "Wants pure yellow, at least 1 bucket"
  draw(tab, [(1, 0), (3, 2)])
  tab.click("Order what arrives")
  expect tab.is_visible(
    "What arrives is 16 red : 3 yellow, but a recipe has at most 8 parts of a color."
  )
  expect wants(tab) == "Wants pure yellow, at least 1 bucket"
}

test "an order that's out of range is refused, and says why" {
  set_time_limit(120s)
  tab = open_house([])
  refused: List<(List<Str>, Text)> = [
    (["0", "0", "0", "1"], "can't all be 0"),
    (["1", "0", "0", "25"], "1 to 24"),
    (["9", "3", "0", "1"], "0 to 8"),
    (["1", "0", "0", "1.5"], "1 to 24"),
    (["1", "0.5", "0", "1"], "0 to 8"),
    (["1", "0", "0", ""], "1 to 24"),
  ]

  for (numbers, reason) in refused {
    type_order(tab, numbers)
    expect tab.has_text(css(".toast"), reason) and tab.is_disabled("Undo")
  }

  tab.click("Order what arrives")
  expect tab.has_text(css(".toast"), "Less than one bucket") and tab.is_disabled("Undo")
}
