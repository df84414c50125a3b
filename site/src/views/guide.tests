// The dotted line.
import test_tabs { css, wait }
import ../helpers { open_muted }

with test_tabs

test "the guide shows the next three walls, and turns gold when the last is a corner" {
  tab = open_muted("/#play")
  expect tab.attribute(css(".dots"), "points") == "10,6 6,10 50,54 70,34"
  tab.key_down("right")
  wait(1s)
  expect tab.attribute(css(".dots"), "points")?.starts_with("30,2 10,22 46,58 ") == true
  expect tab.count(css(".on-target")) == 0
  wait(500ms)
  expect tab.attribute(css(".on-target .dots"), "points")?.starts_with("86,58 30,2 10,22 ") == true
}
