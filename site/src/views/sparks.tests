import test_tabs { css, wait }
import ../helpers { open_muted }

with test_tabs

test "a near miss says how near, and then fades" {
  tab = open_muted("/#play")
  tab.click("Start")
  wait(3300ms)
  expect tab.texts(css(".near-miss")) == ["Missed by 4"]
  wait(1500ms)
  expect tab.count(css(".near-miss")) == 0
}
