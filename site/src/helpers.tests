// What the page tests share.
import json
import test_tabs { BrowserTab, becomes_true, css, open_blank_tab, wait }
import ./rules/badge { Push }
import ./rules/catalog { levels }
import ./rules/desktop { Desktop }

// A course named Gift, with the first screen's desktop and recorded run, as the text of its link.
pub const gift = "47696674.down_left-70-34-4..5w3w3w3w118"

pub fn number_in(tab: BrowserTab, selector: Str, attribute: Str) -> F64 {
  text = tab.attribute(css(selector), attribute) else panic("{selector} has no {attribute}")
  text.to_float() else panic("{text} isn't a number")
}

// Something's left, top, width and height, as it's drawn.
pub fn frame_of(tab: BrowserTab, selector: Str) -> (F64, F64, F64, F64) {
  (
    number_in(tab, selector, "x"),
    number_in(tab, selector, "y"),
    number_in(tab, selector, "width"),
    number_in(tab, selector, "height"),
  )
}

pub fn badge_size(tab: BrowserTab) -> (F64, F64) {
  (number_in(tab, ".glass .logo", "width"), number_in(tab, ".glass .logo", "height"))
}

pub fn badge_center(tab: BrowserTab) -> (F64, F64) {
  (x, y, width, height) = frame_of(tab, ".glass .logo")
  (x + width / 2.0, y + height / 2.0)
}

pub fn heading(tab: BrowserTab) -> Text { tab.texts(css("hgroup")).join("") }
pub fn bounces(tab: BrowserTab) -> Text { tab.texts(css("#bounces")).join("") }
pub fn gauge(tab: BrowserTab) -> Text { tab.name_of(css(".gauge")) }

// The line of each thread, in the playing screen's weave or in a cloth's.
pub fn threads(tab: BrowserTab, weave: Str = ".backdrop") -> List<Text> {
  List.filled_by(tab.count(css("{weave} .under .yarn")), i => {
    tab.attribute(css("{weave} .under > :nth-child({i + 1}) .yarn"), "d") else panic("it's a line")
  })
}

// The center and the size of each of the guide's outlines, as in "4,8 8x16".
pub fn outlines(tab: BrowserTab) -> List<Text> {
  List.filled_by(tab.count(css(".guide rect")), i => {
    (x, y, width, height) = frame_of(tab, ".guide rect:nth-of-type({i + 1})")
    "{x + width / 2.0},{y + height / 2.0} {width}x{height}"
  })
}

// All that the playing page shows of a game, for comparing it at two times.
pub data GameShown {
  // The heading, the score, and any label such as "Paused" or "Assisted".
  words: List<Text>,
  bounces: Text,
  center: (F64, F64),
  // The frame of each window, and then the badge's.
  frames: List<(F64, F64, F64, F64)>,
  threads: List<Text>,
  dotted_line: Text?,
  gauge: Text,
  buttons_off: Int,
}

pub fn game_shown(tab: BrowserTab) -> GameShown {
  GameShown {
    words: tab.texts(css(".marquee, .monitor > p")),
    bounces: bounces(tab),
    center: badge_center(tab),
    frames: List.filled_by(
      tab.count(css(".screen > svg")),
      i => frame_of(tab, ".screen > svg:nth-of-type({i + 1})"),
    ),
    threads: threads(tab),
    dotted_line: if tab.count(css(".dots")) > 0 {
      tab.attribute(css(".dots"), "points")
    } else {
      none
    },
    gauge: gauge(tab),
    buttons_off: tab.count(css("button:disabled")),
  }
}

// Just where the badge is, and the count of bounces.
pub fn GameShown.moment(self) -> (F64, F64, Text) { (@center.0, @center.1, @bounces) }

// Holding the right arrow solves the first screen, in three bounces.
pub fn win_first_screen(tab: BrowserTab) {
  tab.key_down("right")
  wait(7500ms)
  tab.key_up("right")
}

// Lets the game run until two ticks after that bounce.
pub fn play_until(tab: BrowserTab, bounces: Int) {
  expect becomes_true(30s, () => tab.texts(css("#bounces")) == ["{bounces}"])
  wait(100ms)
}

pub fn start_and_rewind(tab: BrowserTab, bounces: Int) {
  tab.click("Start")
  play_until(tab, bounces: bounces)
  tab.click("Rewind")
}

// Starts the game and taps out a run on the keyboard, each key in the middle of the tick before.
pub fn tap_out(tab: BrowserTab, run: [Push]) {
  tab.click("Start")
  wait(40ms)
  for push in run {
    if push != :rest {
      tab.press(if push == :wider { "right" } else { "up" })
    }

    wait(50ms)
  }

  wait(100ms)
}

// Sound would move a test from the simulated browser to Chromium, which is far slower.
pub fn open_muted(address: Str, browser: Str = "tab") -> BrowserTab {
  tab = open_blank_tab(browser: browser)
  tab.store(:local, "hit-the-corner-muted", "true")
  tab.visit(address)
  tab
}

// Saves progress and kept courses as another tab would. Each run is on the screen with that index.
// The JSON is spelled out, and an empty part is left out, so that old saves have to go on reading.
pub fn store_library(tab: BrowserTab, runs: [(Int, Str)] = [], courses: [Str] = []) {
  bests = runs.map(((screen, run)) => "{json.quote(levels[screen].desktop.name)}:{json.quote(run)}")
  var parts = List<Text>()
  if not runs.is_empty() { parts.push("\"best_runs\":\{{bests.join(",")}}") }
  if not courses.is_empty() { parts.push("\"courses\":{json.encode(courses)}") }
  tab.store(:local, "hit-the-corner", "\{{parts.join(",")}}")
}

// The link that's on the clipboard, as an address that a tab can open.
pub fn copied_link(tab: BrowserTab) -> Text {
  (_, some(fragment)) = (tab.copied() else "").cut('#') else panic("no link was copied")
  "/#{fragment}"
}

const draft_key = "hit-the-corner-draft"

pub fn saved_draft(tab: BrowserTab) -> Desktop {
  json.decode<Desktop>(tab.stored(:local, draft_key) else panic("no draft is saved"))
}

// Saves a draft as another tab would.
pub fn store_draft(tab: BrowserTab, draft: Desktop) {
  tab.store(:local, draft_key, json.encode(draft))
}

// The name of the piece that's selected in the editor.
pub fn selected(tab: BrowserTab) -> Text? {
  if tab.count(css(".selected")) == 0 { none } else { tab.name_of(css(".selected")) }
}

pub fn menu_item(title: Str) -> Text { css("[role=menuitem]", text: title) }

pub fn add_window(tab: BrowserTab, title: Str) {
  tab.click("Add window")
  tab.click(menu_item(title))
}

pub fn move_badge(tab: BrowserTab, key: Str, times: Int = 1) {
  tab.focus("The badge")
  for _ in 0..times { tab.press(key) }
}

// Opens the editor on the slope, which is the first draft with its badge near the bottom right.
pub fn make_slope() -> BrowserTab {
  tab = open_muted("/#make")
  tab.set_frame_rate(4)
  move_badge(tab, "right", times: 32)
  move_badge(tab, "down", times: 4)
  tab
}

// On the slope, two quick taps of the up arrow hit the top right corner.
pub fn win_in_three(tab: BrowserTab) {
  tab.press("up")
  tab.press("up")
  wait(5s)
  expect tab.texts(css(".verdict p")) == ["Top right, after 3 bounces."]
}

// On the slope, the badge goes straight into the bottom right corner if it's left alone.
pub fn win_in_none(tab: BrowserTab) {
  tab.click("Start")
  wait(2s)
  expect tab.texts(css(".verdict p")) == ["Bottom right, after 0 bounces."]
}

// Keeps the slope as My Desktop, and stays at its trial's ending.
pub fn keep_slope() -> BrowserTab {
  tab = make_slope()
  tab.click("Solve it")
  win_in_none(tab)
  tab.click("Keep course")
  tab.set_frame_rate(60)
  tab
}
