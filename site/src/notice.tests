import test_tabs { css, wait }
import ./playing { draw, open_town }

with test_tabs

test "whichever notice follows whichever, only the latest shows, and then it goes" {
  set_time_limit(120s)
  tab = open_town(12)
  causes: List<(Text, List<(Int, Int)>)> = [
    ("To hang a gutter", [(4, 2)]),
    ("Water never runs uphill", [(4, 2), (4, 1)]),
    ("That's too flat", [(4, 2), (5, 2)]),
    ("A chimney is in the way", [(1, 4), (1, 5)]),
  ]

  tab.click("Hint")
  for earlier in causes {
    for later in causes {
      for (notice, pegs) in [earlier, later] {
        draw(tab, pegs)
        expect tab.count(css(".toast")) == 1 and tab.has_text(css(".toast"), notice)
      }
    }
  }

  wait(6s)
  expect tab.count(css(".toast")) == 0
}
