import test_tabs { css, wait }
import ../rules/catalog { levels }
import ../helpers { badge_center, badge_size, bounces, open_muted, tap_out }

with test_tabs

test "all twelve screens can be played through from the keyboard" {
  set_time_limit(120s)
  tab = open_muted("/#play")
  for i, bounces in [3, 5, 4, 6, 8, 9, 9, 8, 13, 15, 11, 35] {
    if i > 0 { tab.click("Next screen") }
    tap_out(tab, levels[i].course().solution.run)
    expect tab.has_text(css(".verdict"), "after {bounces} bounces")
  }

  expect tab.texts(css(".verdict h2")) == ["That was the last corner!"]
  tab.click("See your quilt")
  expect tab.texts(css(".marquee")) == ["12 of 12 corners hit Your quilt 36 of 36 stars"]
}

test "the recorded run ignores the keys, reaches its corner, and earns nothing" {
  tab = open_muted("/#play")
  tab.click("Show me")
  tab.key_down("up")
  wait(8s)
  tab.key_up("up")
  expect badge_center(tab) == (86.0, 58.0)
  expect tab.has_text(css(".verdict"), "The recorded run takes 3 bounces.")
  expect not tab.is_visible("Next screen")
  tab.click("Screens")
  expect tab.is_disabled("Play Note to Self")
}

test "My turn stops the recorded run and hands the badge back" {
  tab = open_muted("/#play")
  tab.click("Show me")
  wait(2s)
  tab.click("My turn")
  tab.press("up")
  wait(1s)
  expect badge_size(tab) == (10.0, 14.0)
}

test "Space pauses after a click on Restart, and doesn't restart again" {
  tab = open_muted("/#play")
  tab.click("Restart")
  tab.press("right")
  wait(2s)
  tab.press("space")
  expect tab.is_visible("Paused") and bounces(tab) == "1"
}

test "Watch again plays the recorded run from its start, and My turn then waits with nothing earned" {
  tab = open_muted("/#play")
  for button in ["Show me", "Watch again"] {
    tab.click(button)
    expect tab.is_visible("Recorded run") and badge_center(tab) == (70.0, 34.0)
    expect bounces(tab) == "0"
    wait(8s)
    expect tab.has_text(css(".verdict"), "The recorded run takes 3 bounces.")
  }

  tab.click("My turn")
  wait(1s)
  expect badge_center(tab) == (70.0, 34.0) and tab.is_visible("Start")
  tab.click("Screens")
  expect tab.is_visible("0 of 12 corners hit")
}
