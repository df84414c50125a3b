import test_tabs { css, wait }
import ../helpers { badge_center, badge_size, open_muted }

with test_tabs

test "P pauses and R restarts" {
  tab = open_muted("/#play")
  tab.press("p")
  wait(1s)
  tab.press("p")
  expect tab.is_visible("Paused") and badge_center(tab) != (70.0, 34.0)
  tab.press("r")
  expect tab.is_visible("Start") and badge_center(tab) == (70.0, 34.0)
}

test "help pauses the game, lets go of a held key, and keeps the arrows to itself" {
  tab = open_muted("/#play")
  tab.key_down("right")
  wait(100ms)
  tab.press("?")
  tab.key_up("right")
  tab.press("up")
  wait(1s)
  tab.click("Got it")
  tab.click("Resume")
  wait(1s)
  expect badge_size(tab) == (14.0, 10.0)
}

test "on a phone, help opens at its top, and explains rewinding and aiming" {
  tab = open_muted("/#play")
  tab.resize(390, 640)
  tab.click("How to play")
  for target in [css("dialog h2"), "Got it"] { expect 0.0 <= tab.bounding_box(target).y <= 600.0 }
  for word in ["Rewind", "Forward", "aim", "assisted"] { expect tab.has_text(css("dialog"), word) }
}

test "the editor's shortcuts work, but not while its name is being typed" {
  tab = open_muted("/#make")
  tab.press_in("Paint, window 2", "delete")
  expect tab.texts(css(".window")) == ["Notes"]
  tab.press("ctrl+z")
  tab.focus("Paint, window 2")
  tab.press_in("Course name", "delete")
  tab.type("Course name", "warm?")
  expect tab.count(css(".window")) == 2 and tab.value("Course name") == "warm?"
}

test "P or M that's held down counts once" {
  tab = open_muted("/#play")
  tab.click("Start")
  tab.key_down("p")
  tab.key_repeat("p")
  tab.key_up("p")
  expect tab.is_visible("Resume")
  tab.key_down("m")
  tab.key_repeat("m")
  tab.key_up("m")
  expect tab.attribute("Sound", "aria-pressed") == "true"
}

test "Undo's keys go on undoing while they're held" {
  tab = open_muted("/#make")
  for _ in 0..3 { tab.click("Turn badge") }
  tab.key_down("control")
  tab.key_down("z")
  for _ in 0..2 { tab.key_repeat("z") }
  expect tab.is_disabled("Undo")
}
