// The Tall and Wide buttons, while the game runs.
import test_tabs { wait }
import ../helpers { badge_size, gauge, open_muted }

with test_tabs

test "a click on a pad is one notch, and so is Enter" {
  tab = open_muted("/#play")
  tab.click("Wide")
  wait(500ms)
  expect badge_size(tab) == (14.0, 10.0)
  expect gauge(tab) == "Shape 6 of 9, from tall to wide"
  tab.press_in("Wide", "enter")
  wait(500ms)
  expect badge_size(tab) == (16.0, 8.0)
}

test "a pad repeats while it's held, and lets go if the pointer slides off or the touch is cut short" {
  tab = open_muted("/#play")
  tab.point_at("Tall", 10.0, 10.0)
  tab.pointer_down()
  wait(300ms)
  tab.point_at("Tall", 10.0, -200.0)
  tab.pointer_up()
  wait(200ms)
  expect badge_size(tab) == (8.0, 16.0)

  tab.finger_down("Wide", 10.0, 10.0)
  tab.cancel_touch()
  wait(1s)
  expect badge_size(tab) == (10.0, 14.0)
  tab.tap("Wide")
  wait(500ms)
  expect badge_size(tab) == (12.0, 12.0)
}
