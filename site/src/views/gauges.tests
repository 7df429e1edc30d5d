import test_tabs { css, open_tab }
import ../playing { draw, let_it_rain }

with test_tabs

test "the gauges on a fork's two arms don't cover each other" {
  // All three colors meet, and three buckets of each reach the last fork.
  tab = open_tab("/")
  draw(tab, [(1, 0), (4, 3), (4, 6)])
  draw(tab, [(7, 0), (4, 3), (5, 4)])
  draw(tab, [(4, 4), (3, 5), (3, 7)])
  draw(tab, [(4, 5), (2, 7)])
  let_it_rain(tab)
  left = ".gauge[transform^='translate(220 478)']"
  right = ".gauge[transform^='translate(300 478)']"
  expect tab.texts(css("{left} text")) == ["1½", "1½", "1½"]
  expect not tab.bounding_box(css(left)).overlaps(tab.bounding_box(css(right)))
}
