import test_tabs { css, open_tab }

test "each house shows its recipe and its minimum" with test_tabs {
  tab = open_tab("/")
  expect tab.texts(css(".minimum")) == ["2+", "6+", "2+", "6+", "8+"]
  expect tab.texts(css(".sign .yellow")) == ["2", "1", "1"]
  expect tab.count(css(".chimney")) == 2 and tab.count(css(".drain")) == 11
}
