// What the page tests share.
import test_tabs { BrowserTab, becomes_true, css, open_blank_tab, wait }
import ./rules/badge { Push }

pub fn number_in(tab: BrowserTab, selector: Str, attribute: Str) -> F64 {
  text = tab.attribute(css(selector), attribute) else panic("{selector} has no {attribute}")
  text.to_float() else panic("{text} isn't a number")
}

// The badge's width and height, as it's drawn.
pub fn badge_size(tab: BrowserTab) -> (F64, F64) {
  (number_in(tab, ".glass .logo", "width"), number_in(tab, ".glass .logo", "height"))
}

pub fn badge_center(tab: BrowserTab) -> (F64, F64) {
  (width, height) = badge_size(tab)
  (
    number_in(tab, ".glass .logo", "x") + width / 2.0,
    number_in(tab, ".glass .logo", "y") + height / 2.0,
  )
}

// The playing page's heading, score, marks, badge and aim, and how many of its buttons are off.
pub fn game_shown(tab: BrowserTab) -> Text {
  (x, y) = badge_center(tab)
  "{tab.texts(css(".marquee, .monitor > p")).join(", ")}, at {x},{y}, "
    + "{tab.attribute(css(".gauge"), "aria-label") else ""}, {tab.count(css("button:disabled"))} off"
}

// Holding the right arrow solves the first screen, in three bounces.
pub fn win_first_screen(tab: BrowserTab) {
  tab.key_down("right")
  wait(7500ms)
  tab.key_up("right")
}

// Lets the game run until two ticks after that bounce.
pub fn play_until(tab: BrowserTab, bounces: Int) {
  expect becomes_true(30s, () => tab.texts(css("#bounces")) == ["{bounces}"])
  wait(100ms)
}

// Starts the game and taps out a run on the keyboard, each key in the middle of the tick before.
pub fn tap_out(tab: BrowserTab, run: [Push]) {
  tab.click("Start")
  wait(40ms)
  for push in run {
    if push != :rest {
      tab.press(if push == :wider { "right" } else { "up" })
    }

    wait(50ms)
  }

  wait(100ms)
}

// Sound would move a test from the simulated browser to Chromium, which is far slower.
pub fn open_muted(address: Str, browser: Str = "tab") -> BrowserTab {
  tab = open_blank_tab(browser: browser)
  tab.store(:local, "hit-the-corner-muted", "true")
  tab.visit(address)
  tab
}

pub fn move_badge(tab: BrowserTab, key: Str, times: Int = 1) {
  tab.focus("The badge")
  for _ in 0..times { tab.press(key) }
}

// Opens the editor on the slope, which is the first draft with its badge near the bottom right.
pub fn make_slope() -> BrowserTab {
  tab = open_muted("/#make")
  tab.set_frame_rate(4)
  move_badge(tab, "right", times: 32)
  move_badge(tab, "down", times: 4)
  tab
}

// On the slope, two quick taps of the up arrow hit the top right corner.
pub fn win_in_three(tab: BrowserTab) {
  tab.press("up")
  tab.press("up")
  wait(5s)
  expect tab.texts(css(".verdict p")) == ["Top right, after 3 bounces."]
}

// On the slope, the badge goes straight into the bottom right corner if it's left alone.
pub fn win_in_none(tab: BrowserTab) {
  tab.click("Start")
  wait(2s)
  expect tab.texts(css(".verdict p")) == ["Bottom right, after 0 bounces."]
}

// Keeps the slope as My Desktop, and stays at its trial's ending.
pub fn keep_slope() -> BrowserTab {
  tab = make_slope()
  tab.click("Solve it")
  win_in_none(tab)
  tab.click("Keep course")
  tab.set_frame_rate(60)
  tab
}
