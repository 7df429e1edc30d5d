import test_tabs { css, open_tab }
import ../playing { drag_through, draw, let_it_rain, open_town }

test "the orders say what each house wants and gets, and where the rest goes" with test_tabs {
  tab = open_tab("/")
  expect tab.texts(css(".wants"))[2] == "Wants pure blue, at least 8 buckets"
  expect tab.count(css(".verdict, .gets, .tally")) == 0

  // Half the red goes to the Bakery, and a quarter of the blue to the Dairy.
  draw(tab, [(1, 0), (2, 1)])
  draw(tab, [(1, 0), (0, 1)])
  draw(tab, [(7, 0), (4, 3)])
  draw(tab, [(7, 0), (8, 1)])
  draw(tab, [(5, 2), (5, 3)])
  let_it_rain(tab)
  expect tab.texts(css(".gets")) == ["Gets 4 red", "Gets 8 yellow + 2 blue"]
  expect tab.texts(css(".verdict")) == ["Right color, 4 short", "Spoiled by blue", "Still dry"]
  expect tab.texts(css(".tally")) == ["Buckets to houses: 14. Down the drains: 10."]
  expect tab.attribute(css(".order.dry .ordered"), "fill") == "#2a6ee0ff"
  expect tab.attribute(css(".order.dry .received"), "fill") == "#b0b2b6ff"
}

test "the totals count the drain at a chimney's foot, and follow a drag" with test_tabs {
  // In Kiln Hill, each cloud is over a chimney.
  tab = open_town(5)
  let_it_rain(tab)
  expect tab.texts(css(".tally")) == ["Buckets to houses: 0. Down the drains: 24."]

  // Yellow goes to the street, and red around its chimney to the Pottery.
  draw(tab, [(4, 0), (5, 1)])
  draw(tab, [(1, 0), (2, 1)])
  drag_through(tab, [(2, 6), (1, 7)])
  expect tab.texts(css(".tally")) == ["Buckets to houses: 8. Down the drains: 16."]
}
