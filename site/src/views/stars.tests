// The stars that a corner earns, and the best run that Screens shows.
import test_tabs { BrowserTab, css, wait }
import ../helpers { open_muted, start_and_rewind, win_first_screen }

with test_tabs

test "a slow run earns fewer stars, and it's that run's pattern that goes in the quilt" {
  tab = open_muted("/#play")

  // One lap takes 336 ticks and 11 bounces.
  tab.click("Start")
  wait(17s)
  win_first_screen(tab)
  expect tab.has_text(css(".verdict"), "after 14 bounces")
  expect tab.name_of(css(".verdict .stars")) == "1 of 3 stars"
  tab.click("Screens")
  expect tab.name_of(css(".quilt .stars")) == "1 of 3 stars"
  expect tab.count(css(`#path-1 .under .yarn[d="M6 10L50 54"]`)) == 1
}

// On the first screen, two notches taller from the first bounce hit the top left corner.
fn win_by_aiming(tab: BrowserTab) {
  start_and_rewind(tab, 1)
  for _ in 0..2 { tab.press("up") }
  tab.click("Resume")
  wait(3s)
}

// Reloads Screens, reads the first screen's best, and opens that screen.
fn best_then_play(tab: BrowserTab) -> Text {
  tab.click("Screens")
  tab.reload()
  lines = tab.texts(css(".quilt li:first-child p")) + [tab.name_of(css(".quilt .stars"))]
  tab.click("Play Fresh Install")
  lines.join(", ")
}

test "an assisted best is marked, gives way to three stars, and never takes their place" {
  tab = open_muted("/#play")
  win_by_aiming(tab)
  expect best_then_play(tab) == "Best 1, par 6, Assisted, 2 of 3 stars"
  win_first_screen(tab)
  expect best_then_play(tab) == "Best 3, par 6, 3 of 3 stars"
  win_by_aiming(tab)
  expect tab.has_text(css(".verdict"), "after 1 bounce.")
  expect best_then_play(tab) == "Best 3, par 6, 3 of 3 stars"
  tab.press("up")
  wait(4s)
  expect best_then_play(tab) == "Best 1, par 6, 3 of 3 stars"
}

test "an assisted corner on a course earns two stars" {
  tab = open_muted("/#course-41.up_left-18-16-4..w10")
  for button in ["Start", "Pause", "Wide", "Resume"] { tab.click(button) }
  wait(1s)
  expect tab.name_of(css(".verdict .stars")) == "2 of 3 stars"
  expect tab.has_text(css(".verdict"), "no third star")
}
