// What a reload comes back to: the game that was under way, or else its desktop.
import test_tabs { BrowserTab, becomes_true, css, role, wait }
import ../rules/catalog { levels }
import ../helpers {
  badge_center, badge_size, bounces, copied_link, game_shown, gift, heading, make_slope, move_badge,
  open_muted, outlines, play_until, store_library, threads, win_first_screen,
}

with test_tabs

fn is_paused(tab: BrowserTab) -> Bool { tab.is_visible("Paused") and tab.is_focused("Resume") }

fn is_waiting_on(tab: BrowserTab, title: Str) -> Bool {
  heading(tab) == title
    and tab.is_visible("Start")
    and bounces(tab) == "0"
    and threads(tab).is_empty()
}

const first_screen = "Screen 1 of 12 Fresh Install"
const second_screen = "Screen 2 of 12 Note to Self"

fn pause_and_reload(tab: BrowserTab) {
  tab.click("Pause")
  left = game_shown(tab)
  tab.reload()
  expect is_paused(tab) and game_shown(tab) == left
}

test "a paused game comes back as it was, stays still, and its corner has the whole path" {
  tab = open_muted("/#play")
  tab.key_down("right")
  play_until(tab, bounces: 2)
  tab.key_up("right")
  pause_and_reload(tab)
  back = game_shown(tab)
  expect badge_size(tab) == (20.0, 4.0) and bounces(tab) == "2"
  wait(5s)
  expect game_shown(tab) == back
  tab.click("Resume")
  wait(5s)
  expect tab.texts(css(".verdict p")) == ["Bottom right, after 3 bounces."]
  expect tab.name_of(css(".verdict .stars")) == "3 of 3 stars"
  legs: List<Text> = ["M46 58L70 34", "M10 22L46 58", "M10 22L30 2", "M30 2L86 58"]
  expect threads(tab) == legs and threads(tab, weave: "#path-0") == legs
  tab.reload()
  expect is_waiting_on(tab, second_screen)
  tab.click("Screens")
  expect tab.texts(css(".quilt li p"))[0] == "Best 3, par 6"
    and threads(tab, weave: "#path-1") == legs
}

test "a running game comes back paused, and can be rewound to before a pop-up closed" {
  tab = open_muted("/#screens")
  store_library(tab, runs: [(2, levels[2].recorded)])
  tab.click("Play Are You Sure?")
  tab.click("Start")
  play_until(tab, bounces: 3)
  (x, y) = badge_center(tab)
  expect 10.0 < x < 24.0
  tab.reload()
  expect is_paused(tab) and badge_center(tab) == (x.ceil(), y.ceil())
  expect bounces(tab) == "3" and tab.count(css(".window")) == 4
  back = game_shown(tab)
  tab.reload()
  expect is_paused(tab) and game_shown(tab) == back
  for _ in 0..3 { tab.click("Rewind") }
  expect badge_center(tab) == (30.0, 24.0) and bounces(tab) == "1"
  expect tab.count(css(".window")) == 5
}

test "a replay of an earlier screen comes back, until it's restarted" {
  tab = open_muted("/#play")
  win_first_screen(tab)
  for button in ["Screens", "Play Fresh Install", "Start"] { tab.click(button) }
  play_until(tab, bounces: 1)
  pause_and_reload(tab)
  expect heading(tab) == first_screen and bounces(tab) == "1"
  tab.click("Restart")
  tab.reload()
  expect is_waiting_on(tab, second_screen)
}

test "a reload drops the aim, and the badge lands where the guide then shows" {
  tab = open_muted("/#play")
  tab.click("Start")
  play_until(tab, bounces: 1)
  tab.click("Pause")
  for _ in 0..2 { tab.press("up") }
  expect tab.count(css(".on-target")) == 1 and tab.count(css(".aimed")) == 1
  tab.reload()
  expect badge_size(tab) == (12.0, 12.0) and tab.count(css(".on-target, .aimed")) == 0
  expect outlines(tab) == ["6,10 12x12", "10,6 12x12", "58,54 12x12"]
  tab.click("Resume")
  play_until(tab, bounces: 4)
  expect threads(tab)[1..4] == ["M6 10L50 54", "M6 10L10 6", "M10 6L58 54"]
  expect not tab.is_visible("Assisted")
}

// On the slope, this is on its way to the top right corner.
fn reload_after_two_bounces(tab: BrowserTab) {
  tab.set_frame_rate(60)
  for _ in 0..2 { tab.press("up") }
  play_until(tab, bounces: 2)
  pause_and_reload(tab)
  expect bounces(tab) == "2" and badge_size(tab) == (8.0, 16.0)
}

test "a trial comes back and is kept whole, and its link comes back but not to another's" {
  tab = make_slope()
  tab.click("Solve it")
  reload_after_two_bounces(tab)
  expect heading(tab) == "Trial run My Desktop"
  tab.click("Resume")
  wait(5s)
  expect tab.texts(css(".verdict p")) == ["Top right, after 3 bounces."]
  tab.click("Keep course")
  expect tab.is_visible("“My Desktop” is now under Screens, with a par of 6.")
  tab.click("Copy link")
  link = copied_link(tab)
  tab.visit(link)
  tab.click("Show me")
  wait(5s)
  expect tab.texts(css(".verdict p")) == ["The recorded run takes 3 bounces. Now it's your turn."]

  linked = open_muted(link, browser: "friend")
  reload_after_two_bounces(linked)
  expect heading(linked) == "Custom course My Desktop"
  linked.visit(each("/", "/?afresh") + "#course-41.up_left-18-16-4..w10")
  expect is_waiting_on(linked, "Custom course A")
  linked.visit(link)
  expect is_waiting_on(linked, "Custom course My Desktop")
}

test "each tab comes back to its own game, and nonsense in its place is passed over" {
  set_time_limit(120s)
  tab = open_muted("/#play")
  tab.click("Start")
  play_until(tab, bounces: 1)
  tab.click("Pause")
  other = open_muted("/#screens")
  other.click("Surprise me")
  expect becomes_true(10s, () => other.is_visible("Custom course"))
  other.click("Start")
  wait(500ms)
  other.click("Pause")
  left = [game_shown(tab), game_shown(other)]
  for it in [tab, other] { it.reload() }
  expect [game_shown(tab), game_shown(other)] == left and is_paused(tab) and is_paused(other)
  tab.store(:session, game_key, "nonsense")
  tab.reload()
  expect is_waiting_on(tab, first_screen)
  expect tab.screen() == open_muted("/#play", browser: "new").screen()
}

test "a game that comes back goes to sleep when it would have" {
  set_time_limit(120s)
  tab = open_muted("/#play")
  tab.set_frame_rate(4)
  tab.click("Start")
  wait(595s)
  play_until(tab, bounces: 392)
  tab.click("Pause")
  tab.reload()
  expect is_paused(tab) and bounces(tab) == "392"
  tab.click("Resume")
  wait(5s)
  expect tab.texts(css(".verdict p")) == ["Ten minutes, 393 bounces and no corner."]
  expect badge_center(tab) == (14.0, 34.0)
  tab.reload()
  expect is_waiting_on(tab, first_screen)
}

test "a reload doesn't take away the mark of a Rewind, even at the start, or leave a way forward" {
  tab = open_muted("/#play")
  tab.click("Start")
  play_until(tab, bounces: 1)
  for _ in 0..2 { tab.click("Rewind") }
  expect tab.is_enabled("Forward")
  tab.reload()
  expect is_paused(tab) and badge_center(tab) == (70.0, 34.0)
  expect tab.is_visible("Assisted") and tab.is_disabled("Forward")
  tab.click("Resume")
  win_first_screen(tab)
  expect tab.name_of(css(".verdict .stars")) == "2 of 3 stars"
}

test "a reload straight after resuming with an aim drops the aim, but the game is assisted" {
  tab = open_muted("/#play")
  for button in ["Start", "Pause", "Tall", "Tall", "Resume"] { tab.click(button) }
  tab.reload()
  expect is_paused(tab) and tab.is_visible("Assisted")
  tab.click("Resume")
  wait(500ms)
  expect badge_size(tab) == (12.0, 12.0)
}

test "a recorded run doesn't come back, and nor does the game that it replaced" {
  tab = open_muted("/#play")
  tab.click("Start")
  play_until(tab, bounces: 1)
  tab.click("Show me")
  play_until(tab, bounces: 3)
  if each(false, true) { tab.click("Pause") }
  tab.reload()
  expect is_waiting_on(tab, first_screen)
}

test "a reload of another page drops the game, but a visit to one doesn't" {
  page = each("Screens", "Make", "Hit the Corner")
  tab = open_muted("/#play")
  tab.click("Start")
  play_until(tab, bounces: 1)
  for link in [page, "Play"] { tab.click(link) }
  tab.reload()
  expect is_paused(tab) and bounces(tab) == "1"
  tab.click(page)
  tab.reload()
  tab.click("Play")
  expect is_waiting_on(tab, first_screen)
  tab.reload()
  expect is_waiting_on(tab, first_screen)
}

test "a link's game comes back after Play has taken the link out of the address" {
  tab = open_muted("/#course-{course_text.write(levels[1].course())}")
  tab.click("Start")
  play_until(tab, bounces: 1)
  tab.click("Play")
  pause_and_reload(tab)
  expect heading(tab) == "Custom course Note to Self" and tab.address() == "/#play"
}

// The query makes the page load again, where a new fragment alone wouldn't.
test "a screen's game doesn't come back to a link, even a broken one or one to the same desktop" {
  tab = open_muted("/#play")
  tab.click("Start")
  play_until(tab, bounces: 1)
  if each(false, true) {
    tab.visit("/?afresh#course-{course_text.write(levels[0].course())}")
    expect is_waiting_on(tab, "Custom course Fresh Install")
  } else {
    tab.visit("/?afresh#course-41")
    tab.click("Play")
    expect is_waiting_on(tab, first_screen)
  }
}

test "if the browser runs out of room, there's no error and no older game comes back" {
  tab = open_muted("/#play")
  tab.click("Start")
  play_until(tab, bounces: 1)
  tab.set_storage_full(true)
  play_until(tab, bounces: 2)
  expect tab.count(role(:alert)) == 0
  tab.reload()
  expect is_waiting_on(tab, first_screen)
  for button in ["Make", "Solve it", "Start"] { tab.click(button) }
  play_until(tab, bounces: 1)
  expect tab.count(role(:alert)) == 0
  tab.reload()
  expect is_waiting_on(tab, first_screen)

  // A draft that can't be saved is still reported.
  tab.click("Make")
  tab.type("Course name", "B")
  expect tab.count(role(:alert)) == 1
}

test "a trial whose saved game is damaged waits at its start" {
  tab = make_slope()
  tab.click("Solve it")
  for button in ["Start", "Pause"] { tab.click(button) }
  saved = tab.stored(:session, game_key) else panic("nothing is saved")
  for damaged in [
    "",
    saved.first_bytes(saved.size - 1),
    saved.replace(`"x":80,"y":44`, `"x":50,"y":30`),
    saved.replace(`"run":"`, `"run":"99`),
    saved.replace(`"is_assisted":false,`, ""),
    saved.replace(`"progress":0`, `"progress":7`),
  ] {
    tab.store(:session, game_key, damaged)
    tab.reload()
    expect is_waiting_on(tab, "Trial run My Desktop") and tab.count(role(:alert)) == 0
  }

  tab.store(:session, game_key, saved)
  tab.reload()
  expect is_paused(tab)
}

test "the keys that reload a page don't restart the game first" {
  tab = open_muted("/#play")
  tab.click("Start")
  play_until(tab, bounces: 1)
  tab.press(each("ctrl+r", "meta+r", "ctrl+shift+r"))
  tab.reload()
  expect is_paused(tab) and bounces(tab) == "1"
}

test "a reload after Restart in a trial comes back to that trial, waiting at its start" {
  tab = make_slope()
  tab.click("Solve it")
  tab.press("up")
  tab.press("up")
  wait(1s)
  expect bounces(tab) != "0"
  tab.click("Restart")
  tab.reload()
  wait(1s)
  expect tab.texts(css(".marquee")) == ["Trial run My Desktop Bounces 0"]
  expect badge_center(tab) == (80.0, 44.0) and tab.is_focused("Start")
}

const course_b = "42.up_left-18-16-4.music-40-10-60-30.w10"

type Way = trial | surprise | kept | link | screen

fn open_by(tab: BrowserTab, way: Way) {
  tab.click(if way == :trial { "Make" } else { "Screens" })
  match way {
    :trial => tab.click("Solve it")
    :surprise => {
      tab.click("Surprise me")
      expect becomes_true(10s, () => tab.is_visible("Custom course"))
    }
    :kept => tab.click("Play B")
    :link => tab.visit("/#course-41.up_left-18-16-4..w10")
    :screen => tab.click("Play Fresh Install")
  }
}

test "however a desktop was opened, and whatever was played before, a reload comes back to it" {
  set_time_limit(120s)
  tab = open_muted("/#screens")
  store_library(tab, courses: [course_b])
  earlier = each(Way.all)
  for way in Way.all {
    open_by(tab, earlier)
    open_by(tab, way)
    at_start = game_shown(tab)
    tab.reload()
    expect game_shown(tab) == at_start
    tab.click("Start")
    wait(200ms)
    tab.click("Pause")
    left = game_shown(tab)
    tab.reload()
    expect game_shown(tab) == left and left.frames != at_start.frames
    tab.click("Restart")
    tab.reload()
    expect game_shown(tab) == at_start
  }

  tab.click("Screens")
  expect tab.texts(css(".shelf h2")) == ["B"]
}

test "each tab comes back to its own trial, though the draft has changed since" {
  tab = make_slope()
  tab.click("Solve it")
  other = open_muted("/#play")
  expect heading(other) == "Screen 1 of 12 Fresh Install"
  other.click("Make")
  move_badge(other, "up")
  other.click("Solve it")
  tab.reload()
  other.reload()
  expect badge_center(tab) == (80.0, 44.0) and badge_center(other) == (80.0, 42.0)
}

test "a trial that was left, for another page or for a link, doesn't come back" {
  tab = make_slope()
  tab.click("Solve it")
  if each(false, true) {
    open_by(tab, :link)
  } else {
    tab.click("Edit")
    tab.reload()
  }

  tab.click("Play")
  before = heading(tab)
  tab.reload()
  expect not before.contains("Trial run") and heading(tab) == "Screen 1 of 12 Fresh Install"
}

test "a bookmark that can't be played is passed over" {
  tab = make_slope()
  tab.click("Solve it")
  trial = tab.stored(:session, "hit-the-corner-playing") else panic("nothing is saved")
  in_a_window = trial.replace(`"x":80,"y":44`, `"x":50,"y":30`)
  tab.store(
    :session,
    "hit-the-corner-playing",
    each(in_a_window, `{"course":"41.up_left-18-16-4..t10"}`, "?"),
  )
  tab.reload()
  expect heading(tab) == "Screen 1 of 12 Fresh Install"
}

test "if the browser runs out of room, a reload never goes back to a desktop that was left" {
  tab = open_muted("/#screens")
  store_library(tab, courses: [course_b])
  earlier = each(Way.trial, :kept)
  for way in Way.all {
    if way == earlier { continue }
    open_by(tab, earlier)
    left = heading(tab)
    tab.set_storage_full(true)
    open_by(tab, way)
    tab.click("Play")
    tab.reload()
    expect heading(tab) != left
    tab.set_storage_full(false)
  }
}

test "a bookmark that was saved before the browser ran out of room outlasts one reload after another" {
  tab = make_slope()
  tab.click("Solve it")
  tab.set_storage_full(true)
  for _ in 0..2 {
    tab.reload()
    expect is_waiting_on(tab, "Trial run My Desktop")
  }
}

// The keys and the JSON are spelled out, since tabs that are open now hold just these.
test "a game or a bookmark that an earlier version of the page saved still comes back" {
  tab = open_muted("/#play")
  tab.store(
    :session,
    "hit-the-corner-game",
    `{"stage":{"level":0},"run":"70","is_assisted":false,"pacer":{"progress":0}}`,
  )
  tab.reload()
  expect heading(tab) == first_screen and is_paused(tab) and not tab.is_visible("Assisted")
  expect game_shown(tab).moment() == (12.0, 8.0, "3")

  on_gift =
    `{"stage":{"other":{"course":"GIFT"}},"run":"20","is_assisted":true,"pacer":{"progress":0}}`
  tab.store(:session, "hit-the-corner-game", on_gift.replace("GIFT", gift))
  tab.reload()
  expect heading(tab) == "Custom course Gift" and is_paused(tab) and tab.is_visible("Assisted")
  expect game_shown(tab).moment() == (50.0, 54.0, "1")

  tab.click("Restart")
  tab.store(:session, "hit-the-corner-playing", `{"course":"GIFT"}`.replace("GIFT", gift))
  tab.reload()
  expect is_waiting_on(tab, "Custom course Gift") and badge_center(tab) == (70.0, 34.0)

  tab.store(:session, "hit-the-corner-playing", "null")
  tab.reload()
  expect is_waiting_on(tab, first_screen)
}
