import test_tabs { css, open_tab }
import ../drafting { ember_lane }
import ../playing { link_for }

type RefusingCopier {}

RefusingCopier is Copier {
  fn write(self, _text: Str) -> Copier.write { :refused }
}

test "the link is shown if it can't be copied" with test_tabs, Copier = RefusingCopier {} {
  tab = open_tab(link_for(ember_lane()))
  tab.click("Copy link")
  shown = tab.value(css("textarea"))
  expect shown.starts_with("http") and shown.ends_with(link_for(ember_lane()))
  expect tab.is_focused(css("textarea")) and not tab.is_visible("The link is copied.")
  tab.click("Done")
  expect tab.count(css("textarea")) == 0
}
