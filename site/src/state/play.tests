// What a reload comes back to.
import test_tabs { css, wait }
import ../helpers { badge_center, make_slope }

with test_tabs

test "a reload during a trial comes back to that trial, waiting at its start" {
  tab = make_slope()
  tab.click("Solve it")
  tab.press("up")
  tab.press("up")
  wait(1s)
  expect tab.texts(css("#bounces")) != ["0"]
  tab.reload()
  wait(1s)
  expect tab.texts(css(".marquee")) == ["Trial run My Desktop Bounces 0"]
  expect badge_center(tab) == (80.0, 44.0) and tab.is_focused("Start")
}
