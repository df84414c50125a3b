import test_tabs { becomes_true, css, wait }
import ../helpers { bounces, game_shown, gift, heading, open_muted, play_until, win_first_screen }

with test_tabs

// This is named after the first screen, and one tap of the right arrow solves it.
const link =
  "/#course-467265736820496e7374616c6c.up_left-18-16-4.notes-40-10-60-30~pop_up-70-40-90-50.w10"

test "a link opens its course, which can be won and passed on, and isn't taken for a screen" {
  win_first_screen(open_muted("/#play"))
  tab = open_muted(link)
  expect tab.texts(css(".marquee")) == ["Custom course Fresh Install Bounces 0 Par 2"]
  expect tab.count(css(".window")) == 2
  tab.press("right")
  wait(1s)
  tab.click("Keep course")
  tab.click("Copy link")
  expect tab.copied()?.ends_with(link) == true
  tab.click("Screens")
  expect tab.texts(css(".quilt li p"))[0] == "Best 3, par 6"
}

test "a link whose run misses is refused" {
  tab = open_muted(link.replace(".w10", ".t10"))
  expect tab.is_visible("That link is incomplete, or its run doesn't solve its desktop.")
  expect tab.address() == "/#screens"
}

test "Back to a link leaves its game alone, and Surprise me at its ending leaves the link behind" {
  set_time_limit(120s)
  tab = open_muted("/#course-{gift}")
  tab.click("Start")
  play_until(tab, bounces: 1)
  tab.click("Pause")
  paused = game_shown(tab)
  tab.click("Screens")
  tab.back()
  expect tab.is_visible("Paused") and game_shown(tab) == paused

  tab.click("Restart")
  tab.press("up")
  wait(4s)
  expect tab.texts(css(".verdict p")) == ["Top left, after 1 bounce."]
  tab.click("Surprise me")
  expect becomes_true(10s, () => tab.is_visible("Start"))
  expect heading(tab).starts_with("Custom course") and heading(tab) != "Custom course Gift"
  expect bounces(tab) == "0" and tab.address() == "/#play"
  surprise = game_shown(tab)
  tab.reload()
  expect game_shown(tab) == surprise
}
