import test_tabs { css, open_tab }

test "each house shows its recipe and its minimum" with test_tabs {
  tab = open_tab("/")
  expect tab.texts(css(".minimum")) == ["8+", "8+", "8+"]
  expect tab.texts(css(".sign .yellow")) == ["1"]
  expect tab.count(css(".chimney")) == 0 and tab.count(css(".drain")) == 9
}
