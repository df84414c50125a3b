// Coming back to a game after a reload.
import test_tabs { BrowserTab, becomes_true, css, wait }
import ../rules/catalog { levels }
import ../helpers {
  badge_center, badge_size, make_slope, number_in, open_muted, play_until, win_first_screen,
}

with test_tabs

fn heading(tab: BrowserTab) -> Text { tab.texts(css("hgroup")).join("") }
fn bounces(tab: BrowserTab) -> Text { tab.texts(css("#bounces")).join("") }

fn threads(tab: BrowserTab, weave: Str = ".backdrop") -> List<Text?> {
  List.filled_by(
    tab.count(css("{weave} .under .yarn")),
    i => tab.attribute(css("{weave} .under > :nth-child({i + 1}) .yarn"), "d"),
  )
}

// All that the page shows of a game: its words, its badge, its weave and its guide.
fn picture(tab: BrowserTab) -> Text {
  (x, y) = badge_center(tab)
  (width, height) = badge_size(tab)
  lines = threads(tab) + [tab.attribute(css(".dots"), "points")]
  "{tab.texts(css(".marquee")).join("")}, {tab.count(css(".screen > .window"))} windows, "
    + "{width} by {height} at {x},{y}, {lines.filter_map(line => line).join(" ")}"
}

fn is_paused(tab: BrowserTab) -> Bool { tab.is_visible("Paused") and tab.is_focused("Resume") }

fn is_waiting_on(tab: BrowserTab, title: Str) -> Bool {
  heading(tab) == title
    and tab.is_visible("Start")
    and bounces(tab) == "0"
    and threads(tab).is_empty()
}

const first_screen = "Screen 1 of 12 Fresh Install"
const second_screen = "Screen 2 of 12 Note to Self"

fn pause_and_reload(tab: BrowserTab) {
  tab.click("Pause")
  left = picture(tab)
  tab.reload()
  expect is_paused(tab) and picture(tab) == left
}

test "a paused game comes back as it was, stays still, and its corner has the whole path" {
  tab = open_muted("/#play")
  tab.key_down("right")
  play_until(tab, bounces: 2)
  tab.key_up("right")
  pause_and_reload(tab)
  back = picture(tab)
  expect badge_size(tab) == (20.0, 4.0) and bounces(tab) == "2"
  wait(5s)
  expect picture(tab) == back
  tab.click("Resume")
  wait(5s)
  expect tab.texts(css(".verdict p")) == ["Bottom right, after 3 bounces."]
  expect tab.name_of(css(".verdict .stars")) == "3 of 3 stars"
  legs: List<Text?> = ["M46 58L70 34", "M10 22L46 58", "M10 22L30 2", "M30 2L86 58"]
  expect threads(tab) == legs and threads(tab, "#path-0") == legs
  tab.reload()
  expect is_waiting_on(tab, second_screen)
  tab.click("Screens")
  expect tab.texts(css(".quilt li p"))[0] == "Best 3, par 6" and threads(tab, "#path-1") == legs
}

test "a running game comes back paused, and can be rewound to before a pop-up closed" {
  tab = open_muted("/#screens")
  saved = "\"{levels[2].desktop.name}\":\"{levels[2].recorded}\""
  tab.store(:local, "hit-the-corner", "\{\"best_runs\":\{{saved}}}")
  tab.click("Play Are You Sure?")
  tab.click("Start")
  play_until(tab, bounces: 3)
  (x, y) = badge_center(tab)
  expect 10.0 < x < 24.0
  tab.reload()
  expect is_paused(tab) and badge_center(tab) == (x.ceil(), y.ceil())
  expect bounces(tab) == "3" and tab.count(css(".window")) == 4
  back = picture(tab)
  tab.reload()
  expect is_paused(tab) and picture(tab) == back
  for _ in 0..3 { tab.click("Rewind") }
  expect badge_center(tab) == (30.0, 24.0) and bounces(tab) == "1"
  expect tab.count(css(".window")) == 5
}

test "a replay of an earlier screen comes back, until it's restarted" {
  tab = open_muted("/#play")
  win_first_screen(tab)
  for button in ["Screens", "Play Fresh Install", "Start"] { tab.click(button) }
  play_until(tab, bounces: 1)
  pause_and_reload(tab)
  expect heading(tab) == first_screen and bounces(tab) == "1"
  tab.click("Restart")
  tab.reload()
  expect is_waiting_on(tab, second_screen)
}

fn outline_center(tab: BrowserTab, n: Int) -> (F64, F64) {
  outline = ".guide rect:nth-of-type({n})"
  (
    number_in(tab, outline, "x") + number_in(tab, outline, "width") / 2.0,
    number_in(tab, outline, "y") + number_in(tab, outline, "height") / 2.0,
  )
}

test "a reload drops the aim, and the badge lands where the guide then shows" {
  tab = open_muted("/#play")
  tab.click("Start")
  play_until(tab, bounces: 1)
  tab.click("Pause")
  for _ in 0..2 { tab.press("up") }
  expect tab.count(css(".on-target")) == 1 and tab.count(css(".aimed")) == 1
  tab.reload()
  expect badge_size(tab) == (12.0, 12.0) and tab.count(css(".on-target, .aimed")) == 0
  expect [1, 2, 3].map(n => outline_center(tab, n)) == [(6.0, 10.0), (10.0, 6.0), (58.0, 54.0)]
  tab.click("Resume")
  play_until(tab, bounces: 4)
  expect threads(tab)[1..4] == ["M6 10L50 54", "M6 10L10 6", "M10 6L58 54"]
  expect not tab.is_visible("Assisted")
}

// On the slope, this is on its way to the top right corner.
fn reload_after_two_bounces(tab: BrowserTab) {
  tab.set_frame_rate(60)
  for _ in 0..2 { tab.press("up") }
  play_until(tab, bounces: 2)
  pause_and_reload(tab)
  expect bounces(tab) == "2" and badge_size(tab) == (8.0, 16.0)
}

test "a trial comes back and is kept whole, and its link comes back but not to another's" {
  tab = make_slope()
  tab.click("Solve it")
  reload_after_two_bounces(tab)
  expect heading(tab) == "Trial run My Desktop"
  tab.click("Resume")
  wait(5s)
  expect tab.texts(css(".verdict p")) == ["Top right, after 3 bounces."]
  tab.click("Keep course")
  expect tab.is_visible("“My Desktop” is now under Screens, with a par of 6.")
  tab.click("Copy link")
  (_, some(code)) = (tab.copied() else "").cut('#') else panic("a link was copied")
  tab.visit("/#{code}")
  tab.click("Show me")
  wait(5s)
  expect tab.texts(css(".verdict p")) == ["The recorded run takes 3 bounces. Now it's your turn."]

  linked = open_muted("/#{code}", browser: "friend")
  reload_after_two_bounces(linked)
  expect heading(linked) == "Custom course My Desktop"
  linked.visit("/#course-41.up_left-18-16-4..w10")
  expect is_waiting_on(linked, "Custom course A")
  linked.visit("/#{code}")
  expect is_waiting_on(linked, "Custom course My Desktop")
}

test "each tab comes back to its own game, and nonsense in its place is passed over" {
  tab = open_muted("/#play")
  tab.click("Start")
  play_until(tab, bounces: 1)
  tab.click("Pause")
  other = open_muted("/#screens")
  other.click("Surprise me")
  expect becomes_true(10s, () => other.is_visible("Custom course"))
  other.click("Start")
  wait(500ms)
  other.click("Pause")
  left = [picture(tab), picture(other)]
  for it in [tab, other] { it.reload() }
  expect [picture(tab), picture(other)] == left and is_paused(tab) and is_paused(other)
  tab.store(:session, key, "nonsense")
  tab.reload()
  expect is_waiting_on(tab, first_screen)
  expect tab.screen() == open_muted("/#play", browser: "new").screen()
}

test "a game that comes back goes to sleep when it would have" {
  set_time_limit(120s)
  tab = open_muted("/#play")
  tab.set_frame_rate(4)
  tab.click("Start")
  wait(595s)
  play_until(tab, bounces: 392)
  tab.click("Pause")
  tab.reload()
  expect is_paused(tab) and bounces(tab) == "392"
  tab.click("Resume")
  wait(5s)
  expect tab.texts(css(".verdict p")) == ["Ten minutes, 393 bounces and no corner."]
  expect badge_center(tab) == (14.0, 34.0)
  tab.reload()
  expect is_waiting_on(tab, first_screen)
}
