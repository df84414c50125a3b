import test_tabs { css, wait }
import ../helpers { badge_center, open_muted }

with test_tabs

test "the first page is already bouncing, and Enter leads to the first screen" {
  tab = open_muted("/")
  before = badge_center(tab)
  wait(300ms)
  expect badge_center(tab) != before and tab.count(css(".under .yarn")) > 50
  tab.press("enter")
  expect tab.texts(css("h1")) == ["Fresh Install"] and tab.is_focused("Start")
}
