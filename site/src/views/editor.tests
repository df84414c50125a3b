// The editor's buttons, and what it says about a draft.
import test_tabs { css }
import ../rules/drafting { Draft }
import ../helpers { add_window, menu_item, open_muted, saved_draft, selected, store_draft }

with test_tabs

test "windows are added and closed, and Undo leaves the name alone" {
  tab = open_muted("/#make")
  add_window(tab, "Music")
  expect tab.texts(css(".window")) == ["Notes", "Paint", "Music"]
  tab.focus("Paint, window 2")
  tab.click("Close window")
  expect tab.texts(css(".window")) == ["Notes", "Music"]
  tab.type("Course name", "Tidy")
  tab.click("Undo")
  expect tab.count(css(".window")) == 3 and tab.value("Course name") == "Tidy"
}

test "a draft can't be tried until it's fit to play, and the page says why" {
  tab = open_muted("/#make")
  tab.type("Course name", "")
  expect tab.is_visible("Give the course a short name.") and tab.is_disabled("Solve it")
  tab.type("Course name", "Crash")
  expect tab.is_enabled("Solve it")
  tab.focus("The badge")
  for _ in 0..10 { tab.press("right") }
  expect tab.has_text(css(".problem"), "no room") and tab.is_disabled("Solve it")
}

test "new windows fill the free places and then the middle, until there are sixteen" {
  tab = open_muted("/#make")
  for _ in 0..14 { add_window(tab, "Files") }
  free: List<(Int, Int)> = [(26, 6), (48, 6), (70, 6), (70, 24), (26, 42), (48, 42), (70, 42)]
  expect saved_draft(tab).windows[2..].map(it => (it.frame.left, it.frame.top))
    == free + List.filled(7, (38, 24))
  expect selected(tab) == "Files, window 16" and tab.is_disabled("Add window")
  tab.click("Close window")
  expect tab.is_enabled("Add window") and selected(tab) is none
}

test "Add window selects nothing if another tab has just filled the desktop" {
  tab = open_muted("/#make")
  tab.click("Add window")
  var full = Draft(drafting.first_draft())
  for _ in 0..14 { _ = full.add(:files) }
  store_draft(tab, full.desktop())
  tab.click(menu_item("Music"))
  expect saved_draft(tab) == full.desktop() and tab.is_disabled("Close window")
}
