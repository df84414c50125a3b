import test_tabs { css, wait }
import ../helpers { badge_center, open_muted, play_until }

with test_tabs

test "the first page is already bouncing, and Enter leads to the first screen" {
  tab = open_muted("/")
  before = badge_center(tab)
  wait(300ms)
  expect badge_center(tab) != before and tab.count(css(".under .yarn")) > 50
  tab.press("enter")
  expect tab.texts(css("h1")) == ["Fresh Install"] and tab.is_focused("Start")
}

test "an unknown address is the first page, whose badge alone keeps still for reduced motion" {
  tab = open_muted("/")
  tab.set_reduced_motion(true)
  tab.visit("/?afresh#nonsense")
  expect tab.texts(css("h1")) == ["Hit the Corner"]
  before = badge_center(tab)
  wait(1s)
  expect badge_center(tab) == before
  for button in ["Start playing", "Start"] { tab.click(button) }
  play_until(tab, bounces: 1)
  expect badge_center(tab) != (70.0, 34.0)
}
