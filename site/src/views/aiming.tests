// Aiming while the game is paused.
import test_tabs { BrowserTab, becomes_true, css, wait }
import ../helpers {
  badge_center, badge_size, bounces, copied_link, gauge, make_slope, open_muted, outlines,
  play_until, start_and_rewind, threads,
}

with test_tabs

fn is_gold(tab: BrowserTab) -> Bool { tab.count(css(".on-target")) == 1 }

test "an aim leaves the badge alone, turns the line gold, outlasts the help, and hits the corner" {
  tab = open_muted("/#play")
  start_and_rewind(tab, 1)
  tab.press("up")
  wait(1s)
  expect badge_center(tab) == (50.0, 54.0) and badge_size(tab) == (12.0, 12.0)
  expect tab.is_visible("Paused") and not is_gold(tab)
  expect tab.has_text(css(".how-to-aim"), "to aim. Then press Resume")
  tab.press("up")
  expect is_gold(tab) and outlines(tab) == ["4,8 8x16"]
  expect gauge(tab) == "Shape 5 of 9, from tall to wide, aiming for shape 3"
  expect tab.count(css(".current:nth-child(5)")) == 1 and tab.count(css(".aimed:nth-child(3)")) == 1
  for button in ["How to play", "Got it", "Screens", "Play"] { tab.click(button) }
  tab.hide()
  tab.show()
  expect is_gold(tab)
  tab.click("Resume")
  expect is_gold(tab) and tab.count(css(".how-to-aim")) == 0
  wait(3s)
  expect tab.has_text(css(".verdict"), "Top left, after 1 bounce.")
  expect tab.name_of(css(".verdict .stars")) == "2 of 3 stars"
  for weave in [".backdrop", "#path-0"] {
    expect threads(tab, weave: weave) == ["M50 54L70 34", "M4 8L50 54"]
  }

  expect tab.stored(:local, "hit-the-corner")?.contains(`"a20tt44"`) == true
}

test "the outlines allow for a notch that will be refused, and the badge lands on them" {
  tab = open_muted("/#make")
  tab.click("Solve it")
  start_and_rewind(tab, 2)
  expect badge_center(tab) == (42.0, 46.0) and badge_size(tab) == (12.0, 12.0)
  for _ in 0..5 { tab.press("up") }
  expect gauge(tab).ends_with("aiming for shape 1")
  expect outlines(tab) == ["47,51 6x18", "49,49 6x18", "51,51 6x18"]
  tab.click("Resume")
  expect becomes_true(2s, () => bounces(tab) == "5")
  expect threads(tab)[2..5] == ["M42 46L47 51", "M47 51L49 49", "M49 49L51 51"]
  expect badge_size(tab) == (6.0, 18.0) and tab.count(css(".aimed")) == 0
}

test "holding a key, or Enter on a pad, aims one notch, even if it's still down on resuming" {
  tab = open_muted("/#play")
  for button in ["Start", "Pause"] { tab.click(button) }
  tab.focus("Wide")
  key = each("right", "enter")
  tab.key_down(key)
  wait(1s)
  tab.key_repeat(key)
  expect gauge(tab).ends_with("aiming for shape 6") and not tab.is_visible("Assisted")
  tab.press("p")
  expect tab.is_visible("Assisted")
  wait(900ms)
  expect badge_size(tab) == (14.0, 10.0)
}

test "a pause keeps the rest of the aim, presses come after it, and Restart drops it" {
  tab = open_muted("/#play")
  for button in ["Start", "Pause", "Wide", "Wide", "Wide", "Wide", "Resume"] { tab.click(button) }
  expect becomes_true(1s, () => badge_size(tab) == (14.0, 10.0))
  tab.click("Pause")
  expect gauge(tab) == "Shape 6 of 9, from tall to wide, aiming for shape 9"
  tab.click("Resume")
  tab.press("up")
  expect becomes_true(1s, () => badge_size(tab) == (20.0, 4.0))
  wait(200ms)
  expect badge_size(tab) == (18.0, 6.0)
  for button in ["Pause", "Tall", "Restart"] { tab.click(button) }
  expect gauge(tab) == "Shape 5 of 9, from tall to wide" and not tab.is_visible("Assisted")
}

test "an assisted trial makes a course like any other, whose recorded run can't be rewound or aimed" {
  tab = make_slope()
  tab.set_frame_rate(60)
  for button in ["Solve it", "Start"] { tab.click(button) }
  wait(200ms)
  tab.click("Rewind")
  for _ in 0..2 { tab.press("up") }
  tab.click("Resume")
  wait(5s)
  expect tab.texts(css(".verdict p")) == ["Top right, after 3 bounces."]
  for button in ["Keep course", "Copy link"] { tab.click(button) }

  friend = open_muted(copied_link(tab), browser: "phone")
  expect friend.texts(css(".score dd")) == ["0", "6"] and not friend.is_visible("Assisted")
  friend.click("Show me")
  play_until(friend, bounces: 1)
  friend.press("backspace")
  expect friend.is_visible("Recorded run")
  friend.click("Pause")
  before = (gauge(friend), outlines(friend))
  for key in ["up", "right", "right", "backspace"] { friend.press(key) }
  expect (gauge(friend), outlines(friend)) == before and friend.count(css(".how-to-aim")) == 0
  friend.click("Resume")
  wait(5s)
  expect friend.texts(css(".verdict p"))
    == ["The recorded run takes 3 bounces. Now it's your turn."]
}
