// Playing a screen with the keyboard, and the page as a whole.
import test_tabs { css, wait }
import ./helpers { badge_center, badge_size, bounces, heading, open_muted, win_first_screen }

with test_tabs

test "the badge waits for Start, and then goes 20 steps a second along its diagonal" {
  tab = open_muted("/#play")
  wait(1s)
  expect badge_center(tab) == (70.0, 34.0)
  tab.click("Start")
  wait(500ms)
  (x, y) = badge_center(tab)
  expect 60.0 <= x <= 60.7 and (x + y - 104.0).abs() < 0.001
}

test "the badge keeps its speed on any display, however the keys are hammered" {
  tab = open_muted("/#play")
  tab.set_frame_rate(each(30, 60, 144))
  tab.click("Start")
  wait(200ms)
  (from, _) = badge_center(tab)
  for _ in 0..10 {
    for key in ["right", "up", "a", "s"] { tab.press(key) }
    wait(200ms)
  }

  // It's read between frames, so it may be up to one frame behind at either end.
  (to, _) = badge_center(tab)
  expect (from - to - 40.0).abs() < 0.7
}

test "a tap is one notch, a held key goes all the way, and the shape stays" {
  tab = open_muted("/#play")
  tab.press("up")
  wait(300ms)
  expect badge_size(tab) == (10.0, 14.0)
  tab.key_down("d")
  wait(1s)
  tab.key_up("d")
  wait(500ms)
  expect badge_size(tab) == (20.0, 4.0)
}

test "holding the right arrow takes the first screen's corner in three bounces" {
  tab = open_muted("/#play")
  tab.key_down("right")
  wait(8s)
  expect badge_center(tab) == (86.0, 58.0)
  expect tab.texts(css(".score dd")) == ["3", "6"]
}

test "Pause stops the badge, and Restart puts it back" {
  tab = open_muted("/#play")
  tab.press("right")
  wait(2s)
  tab.click("Pause")
  paused_at = badge_center(tab)
  wait(1s)
  expect badge_center(tab) == paused_at and bounces(tab) == "1"
  tab.click("Restart")
  wait(1s)
  expect badge_center(tab) == (70.0, 34.0) and badge_size(tab) == (12.0, 12.0)
  expect bounces(tab) == "0"
}

test "leaving the window pauses the game and lets go of the keys" {
  tab = open_muted("/#play")
  tab.key_down("right")
  wait(100ms)
  tab.hide()
  tab.show()
  tab.click("Resume")
  wait(1s)
  expect badge_size(tab) == (14.0, 10.0)
}

test "a corner is scored, and opens the next screen" {
  tab = open_muted("/#play")
  expect not tab.is_visible("Next screen")
  win_first_screen(tab)
  expect tab.texts(css(".verdict")) == ["Perfect corner! Bottom right, after 3 bounces."]
  expect tab.name_of(css(".verdict .stars")) == "3 of 3 stars"
  tab.press("space")
  expect heading(tab) == "Screen 2 of 12 Note to Self"
  expect tab.texts(css(".score dd")) == ["0", "9"] and tab.count(css(".yarn")) == 0
}

test "a key that's still held from one screen doesn't start the next" {
  tab = open_muted("/#play")
  tab.key_down("right")
  wait(8s)
  tab.click("Next screen")
  tab.key_repeat("right")
  wait(1s)
  expect badge_center(tab) == (16.0, 42.0)
}

test "after ten minutes without a corner the screen sleeps, and nothing opens" {
  set_time_limit(120s)
  tab = open_muted("/#play")
  tab.set_frame_rate(4)
  tab.click("Start")
  wait(602s)
  expect tab.texts(css(".verdict h2")) == ["The screen went to sleep"]
  expect not tab.is_visible("Next screen") and tab.is_focused("Play again")
  expect tab.count(css(".hint")) == 0
}

test "the screen and its pads fit a phone, upright or on its side, and no page spills over" {
  (width, height) = each((360, 640), (844, 390))
  tab = open_muted("/#play")
  tab.resize(width, height)
  for target in [css(".glass"), "Tall", "Wide", "Start"] {
    box = tab.bounding_box(target)
    expect box.y >= 0.0 and box.y + box.height <= F64(height)
  }

  for link in ["Screens", "Make", "Hit the Corner", "Play"] {
    tab.click(link)
    expect not tab.overflows_horizontally(css("html"))
  }
}

test "no clicking about at random breaks the page" {
  set_time_limit(180s)
  open_muted(each("/#play", "/#make")).run_random_steps(40)
}
