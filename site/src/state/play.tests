// What a reload comes back to.
import test_tabs { BrowserTab, becomes_true, css, wait }
import ../helpers {
  badge_center, bounces, game_shown, heading, make_slope, move_badge, open_muted, store_library,
}

with test_tabs

test "a reload after Restart in a trial comes back to that trial, waiting at its start" {
  tab = make_slope()
  tab.click("Solve it")
  tab.press("up")
  tab.press("up")
  wait(1s)
  expect bounces(tab) != "0"
  tab.click("Restart")
  tab.reload()
  wait(1s)
  expect tab.texts(css(".marquee")) == ["Trial run My Desktop Bounces 0"]
  expect badge_center(tab) == (80.0, 44.0) and tab.is_focused("Start")
}

const course_b = "42.up_left-18-16-4.music-40-10-60-30.w10"

type Way = trial | surprise | kept | link | screen

fn open_by(tab: BrowserTab, way: Way) {
  tab.click(if way == :trial { "Make" } else { "Screens" })
  match way {
    :trial => tab.click("Solve it")
    :surprise => {
      tab.click("Surprise me")
      expect becomes_true(10s, () => tab.is_visible("Custom course"))
    }
    :kept => tab.click("Play B")
    :link => tab.visit("/#course-41.up_left-18-16-4..w10")
    :screen => tab.click("Play Fresh Install")
  }
}

test "however a desktop was opened, and whatever was played before, a reload comes back to it" {
  set_time_limit(120s)
  tab = open_muted("/#screens")
  store_library(tab, courses: [course_b])
  earlier = each(Way.all)
  for way in Way.all {
    open_by(tab, earlier)
    open_by(tab, way)
    at_start = game_shown(tab)
    tab.reload()
    expect game_shown(tab) == at_start
    tab.click("Start")
    wait(200ms)
    tab.click("Pause")
    left = game_shown(tab)
    tab.reload()
    expect game_shown(tab) == left and left.frames != at_start.frames
    tab.click("Restart")
    tab.reload()
    expect game_shown(tab) == at_start
  }

  tab.click("Screens")
  expect tab.texts(css(".shelf h2")) == ["B"]
}

test "each tab comes back to its own trial, though the draft has changed since" {
  tab = make_slope()
  tab.click("Solve it")
  other = open_muted("/#play")
  expect heading(other) == "Screen 1 of 12 Fresh Install"
  other.click("Make")
  move_badge(other, "up")
  other.click("Solve it")
  tab.reload()
  other.reload()
  expect badge_center(tab) == (80.0, 44.0) and badge_center(other) == (80.0, 42.0)
}

test "a trial that was left, for another page or for a link, doesn't come back" {
  tab = make_slope()
  tab.click("Solve it")
  if each(false, true) {
    open_by(tab, :link)
  } else {
    tab.click("Edit")
    tab.reload()
  }

  tab.click("Play")
  before = heading(tab)
  tab.reload()
  expect not before.contains("Trial run") and heading(tab) == "Screen 1 of 12 Fresh Install"
}

test "a bookmark that can't be played is passed over" {
  tab = make_slope()
  tab.click("Solve it")
  trial = tab.stored(:session, "hit-the-corner-playing") else panic("nothing is saved")
  in_a_window = trial.replace(`"x":80,"y":44`, `"x":50,"y":30`)
  tab.store(
    :session,
    "hit-the-corner-playing",
    each(in_a_window, `{"course":"41.up_left-18-16-4..t10"}`, "?"),
  )
  tab.reload()
  expect heading(tab) == "Screen 1 of 12 Fresh Install"
}

test "if the browser runs out of room, a reload never goes back to a desktop that was left" {
  tab = open_muted("/#screens")
  store_library(tab, courses: [course_b])
  earlier = each(Way.trial, :kept)
  for way in Way.all {
    if way == earlier { continue }
    open_by(tab, earlier)
    left = heading(tab)
    tab.set_storage_full(true)
    open_by(tab, way)
    tab.click("Play")
    tab.reload()
    expect heading(tab) != left
    tab.set_storage_full(false)
  }
}
