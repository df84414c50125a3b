// Rewind and Forward, on the page.
import test_tabs { css, wait }
import ../rules/catalog { levels }
import ../helpers { badge_size, game_shown, open_muted, play_until, store_library }

with test_tabs

test "Rewind goes back a bounce at a time, and Forward returns to a corner that's assisted" {
  tab = open_muted("/#play")
  tab.key_down("right")
  play_until(tab, bounces: 3)
  tab.key_up("right")
  expect not tab.is_visible("Assisted") and tab.is_disabled("Forward")
  for bounce in [(30.0, 2.0, "3"), (10.0, 22.0, "2"), (46.0, 58.0, "1")] {
    tab.click("Rewind")
    expect game_shown(tab).moment() == bounce and badge_size(tab) == (20.0, 4.0)
    expect tab.is_visible("Paused") and tab.is_visible("Assisted")
  }

  tab.click("Rewind")
  wait(1s)
  expect game_shown(tab).moment() == (70.0, 34.0, "0") and badge_size(tab) == (12.0, 12.0)
  expect tab.count(css(".yarn")) == 0 and tab.is_disabled("Rewind") and tab.is_visible("Assisted")
  for _ in 0..3 { tab.click("Forward") }
  wait(1s)
  expect game_shown(tab).moment() == (30.0, 2.0, "3")
  tab.click("Resume")
  wait(3s)
  expect tab.texts(css(".verdict p"))
    == ["Bottom right, after 3 bounces.", "Assisted by rewinding or aiming, so no third star."]
  expect tab.name_of(css(".verdict .stars")) == "2 of 3 stars"
  tab.press("backspace")
  expect game_shown(tab).moment() == (86.0, 58.0, "3") and tab.is_visible("Assisted")
  expect not tab.is_visible("Rewind") and not tab.is_visible("Forward")
  tab.click("Next screen")
  expect tab.is_visible("Note to Self") and not tab.is_visible("Assisted")
  tab.visit("/#screens")
  tab.reload()
  expect tab.texts(css(".quilt li p"))[..3] == ["Best 3, par 6", "Assisted", "Par 9"]
  expect tab.name_of(css(".quilt .stars")) == "2 of 3 stars" and tab.is_visible("2 of 36 stars")
}

test "a pop-up comes back with a Rewind to before it was bumped" {
  tab = open_muted("/#screens")
  store_library(tab, runs: [(2, levels[2].recorded)])
  tab.click("Play Are You Sure?")
  tab.click("Start")
  play_until(tab, bounces: 3)
  for (button, bounce, windows) in [
    ("Rewind", (24.0, 38.0, "3"), 4),
    ("Rewind", (34.0, 28.0, "2"), 4),
    ("Rewind", (30.0, 24.0, "1"), 5),
    ("Forward", (34.0, 28.0, "2"), 4),
  ] {
    tab.click(button)
    expect game_shown(tab).moment() == bounce and tab.count(css(".window")) == windows
  }

  expect tab.is_enabled("Forward")
  tab.click("Resume")
  tab.click("Pause")
  expect tab.is_disabled("Forward")
}

test "Backspace goes once however long it's held, and Restart leaves nothing to go forward to" {
  tab = open_muted("/#play")
  tab.press("backspace")
  expect tab.is_visible("Start") and tab.is_disabled("Rewind") and not tab.is_visible("Assisted")
  tab.click("Start")
  play_until(tab, bounces: 3)
  tab.key_down("backspace")
  tab.key_repeat("backspace")
  tab.key_up("backspace")
  expect game_shown(tab).moment() == (10.0, 6.0, "3")
  for _ in 0..2 { tab.press("backspace") }
  tab.key_down("shift")
  tab.key_down("backspace")
  tab.key_repeat("backspace")
  tab.key_up("backspace")
  tab.key_up("shift")
  expect game_shown(tab).moment() == (6.0, 10.0, "2")
  tab.click("Restart")
  tab.press("shift+backspace")
  expect game_shown(tab).moment() == (70.0, 34.0, "0") and not tab.is_visible("Assisted")
}

test "Enter on Rewind goes once however long it's held, and Space resumes after a click" {
  tab = open_muted("/#play")
  tab.click("Start")
  play_until(tab, bounces: 3)
  tab.focus("Rewind")
  tab.key_down("enter")
  tab.key_repeat("enter")
  tab.key_up("enter")
  expect game_shown(tab).moment() == (10.0, 6.0, "3") and tab.is_focused("Rewind")
  tab.click("Rewind")
  expect tab.is_focused("Resume")
}

test "a key that's held through a Rewind doesn't stretch the badge afterward" {
  tab = open_muted("/#play")
  tab.key_down("right")
  wait(200ms)
  tab.press("backspace")
  tab.key_repeat("right")
  tab.click("Resume")
  wait(900ms)
  expect badge_size(tab) == (12.0, 12.0)
}

test "Backspace does nothing to a recorded run" {
  tab = open_muted("/#play")
  tab.click("Show me")
  play_until(tab, bounces: 1)
  tab.press("backspace")
  expect tab.is_visible("Recorded run") and tab.is_disabled("Rewind")
}

test "Rewind wakes a game that has gone to sleep, and Forward puts it back" {
  set_time_limit(120s)
  tab = open_muted("/#play")
  tab.set_frame_rate(4)
  for button in ["Start", "Pause"] { tab.click(button) }
  for key in ["up", "right"] { tab.press(key) }
  tab.click("Resume")
  wait(602s)
  asleep = game_shown(tab).moment()
  expect tab.has_text(css(".verdict"), "393 bounces") and not tab.is_visible("Assisted")
  tab.click("Rewind")
  expect game_shown(tab).moment() == (6.0, 26.0, "393") and tab.count(css(".ending")) == 0
  expect tab.is_visible("Assisted")
  expect tab.attribute(css(".dots"), "points") == "14,34 6,26"
    and tab.count(css(".guide rect")) == 0
  tab.click("Forward")
  expect game_shown(tab).moment() == asleep and tab.is_visible("The screen went to sleep")
  tab.press("backspace")
  tab.set_frame_rate(60)
  tab.click("Resume")
  wait(380ms)
  expect tab.count(css(".ending")) == 0
  wait(300ms)
  expect game_shown(tab).moment() == asleep and tab.is_visible("The screen went to sleep")
  tab.click("Play again")
  expect not tab.is_visible("Assisted")
}
