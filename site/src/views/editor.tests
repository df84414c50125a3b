import test_tabs { BrowserTab, css, wait }
import ../rules/desktop { Desktop }
import ../helpers { add_window, badge_center, copied_link, frame_of, keep_slope, number_in, open_muted, saved_draft, store_library }

with test_tabs

const paint = "Paint, window 2"

fn paint_frame(tab: BrowserTab) -> (F64, F64, F64, F64) { frame_of(tab, ".app-paint") }

// Presses at one point of the screen and moves to another, without letting go.
fn pull(tab: BrowserTab, from: (F64, F64), to: (F64, F64)) {
  tab.point_at(css(".screen"), from.0, from.1)
  tab.pointer_down()
  tab.point_at(css(".screen"), to.0, to.1)
}

test "a window is dragged and resized, and each drag is one step to undo" {
  tab = open_muted("/#make")
  pull(tab, (50.0, 30.0), (55.0, 20.0))
  tab.point_at(css(".screen"), 60.0, 25.0)
  tab.pointer_up()
  expect paint_frame(tab) == (52.0, 17.0, 26.0, 18.0)
  pull(tab, (78.0, 35.0), (105.0, 31.0))
  tab.pointer_up()
  expect paint_frame(tab) == (52.0, 17.0, 44.0, 14.0)
  tab.click("Undo")
  tab.click("Undo")
  expect paint_frame(tab) == (42.0, 22.0, 26.0, 18.0) and tab.is_disabled("Undo")
  tab.click("Redo")
  tab.reload()
  expect paint_frame(tab) == (52.0, 17.0, 26.0, 18.0)
}

test "a drag that's interrupted changes nothing" {
  tab = open_muted("/#make")
  pull(tab, (16.0, 36.0), (26.0, 46.0))
  expect badge_center(tab) == (26.0, 46.0)
  tab.press("escape")
  tab.pointer_up()
  expect badge_center(tab) == (16.0, 36.0)

  tab.finger_down(css(".screen"), 50.0, 30.0)
  tab.finger_move(css(".screen"), 60.0, 40.0)
  expect paint_frame(tab) == (52.0, 32.0, 26.0, 18.0)
  tab.cancel_touch()
  expect paint_frame(tab) == (42.0, 22.0, 26.0, 18.0) and tab.is_disabled("Undo")
}

test "Escape calls off a resize by the handle" {
  tab = open_muted("/#make")
  tab.click(paint)
  pull(tab, (68.0, 40.0), (78.0, 45.0))
  expect paint_frame(tab) == (42.0, 22.0, 36.0, 23.0)
  tab.press("escape")
  tab.pointer_up()
  expect paint_frame(tab) == (42.0, 22.0, 26.0, 18.0)
}

test "whatever the pointer takes hold of, Escape lets go of it and the arrows then move it" {
  (grip, moved) = each(
    ((50.0, 30.0), ".app-paint"),
    ((68.0, 40.0), ".app-paint"),
    ((10.0, 10.0), ".app-notes"),
    ((16.0, 36.0), ".logo"),
  )

  tab = open_muted("/#make")
  tab.click(paint)
  tab.focus(each(paint, "Course name", "Turn badge"))
  left = number_in(tab, moved, "x")
  pull(tab, grip, (grip.0 + 4.0, grip.1 + 4.0))
  tab.press("escape")
  tab.pointer_up()
  expect tab.is_disabled("Undo")
  tab.press("right")
  expect number_in(tab, moved, "x") == left + if moved == ".logo" { 2.0 } else { 1.0 }
}

test "another tab's change in the middle of a drag isn't overwritten" {
  tab = open_muted("/#make")
  other = open_muted("/#make")
  pull(tab, (50.0, 30.0), (60.0, 30.0))
  other.focus(paint)
  other.click("Close window")
  tab.pointer_up()
  expect tab.texts(css(".window")) == ["Notes"] and tab.is_disabled("Undo")
}

test "the arrow keys move a piece, and with Shift they resize a window" {
  tab = open_muted("/#make")
  tab.press_in(paint, "left")
  tab.press("shift+down")
  expect paint_frame(tab) == (41.0, 22.0, 26.0, 19.0)
  tab.press_in("The badge", "up")
  expect badge_center(tab) == (16.0, 34.0) and tab.is_disabled("Close window")
}

test "windows are added and closed, and Undo leaves the name alone" {
  tab = open_muted("/#make")
  add_window(tab, "Music")
  expect tab.texts(css(".window")) == ["Notes", "Paint", "Music"]
  tab.focus(paint)
  tab.click("Close window")
  expect tab.texts(css(".window")) == ["Notes", "Music"]
  tab.type("Course name", "Tidy")
  tab.click("Undo")
  expect tab.count(css(".window")) == 3 and tab.value("Course name") == "Tidy"
}

// From here, the badge goes straight into the bottom left corner.
fn aim_at_corner(tab: BrowserTab) {
  tab.click("Turn badge")
  tab.focus("The badge")
  for _ in 0..4 { tab.press("down") }
}

fn make_and_keep(tab: BrowserTab, name: Str) {
  tab.type("Course name", name)
  tab.click("Solve it")
  tab.click("Start")
  wait(1s)
  tab.click("Keep course")
}

test "a draft can't be tried until it's fit to play, and the page says why" {
  tab = open_muted("/#make")
  tab.type("Course name", "")
  expect tab.is_visible("Give the course a short name.") and tab.is_disabled("Solve it")
  tab.type("Course name", "Crash")
  expect tab.is_enabled("Solve it")
  tab.focus("The badge")
  for _ in 0..10 { tab.press("right") }
  expect tab.has_text(css(".problem"), "no room") and tab.is_disabled("Solve it")
}

test "a course is kept only after it's solved, and a change has to be solved again" {
  tab = open_muted("/#make")
  tab.click("Solve it")
  tab.click("Start")
  wait(1s)
  expect not tab.is_visible("Keep course") and not tab.is_visible("Show me")
  tab.click("Edit")
  aim_at_corner(tab)
  make_and_keep(tab, "Sitter")
  tab.click("Make")
  tab.press_in("The badge", "up")
  tab.click("Solve it")
  expect not tab.is_visible("Keep course") and not tab.is_visible("Copy link")
  tab.visit("/#screens")
  expect tab.texts(css(".shelf li")) == ["Notes Paint Sitter Par 2"]
  expect number_in(tab, ".shelf .logo", "y") == 38.0
}

test "a kept course opens in a friend's browser, where its run can be watched" {
  tab = open_muted("/#make")
  aim_at_corner(tab)
  make_and_keep(tab, "Für <dich> #1")
  tab.click("Copy link")
  friend = open_muted(copied_link(tab), browser: "friend")
  expect friend.texts(css("h1")) == ["Für <dich> #1"]
  friend.click("Show me")
  wait(1s)
  expect badge_center(friend) == (6.0, 54.0)
}

test "a course can be deleted and brought back, and two tabs don't lose each other's" {
  tab = open_muted("/#make")
  other = open_muted("/#make")
  aim_at_corner(tab)
  make_and_keep(tab, "One")
  make_and_keep(other, "Two")
  tab.click("Screens")
  tab.click("Delete One")
  expect tab.texts(css(".shelf h2")) == ["Two"]
  tab.click("Undo")
  expect tab.texts(css(".shelf h2")) == ["Two", "One"]
  tab.click("Edit a copy of One")
  expect tab.value("Course name") == "One"
}

test "a saved course whose run doesn't solve it isn't listed" {
  tab = open_muted("/#screens")
  store_library(tab, courses: ["41.up_left-18-16-4..t10", "42.up_left-18-16-4..w10"])
  expect tab.texts(css(".shelf h2")) == ["B"]
}

// The shelf has a course named A, and one named B that has a window.
fn open_with_courses() -> BrowserTab {
  tab = open_muted("/#make")
  store_library(tab, courses: [
    "41.up_left-18-16-4..w10", "42.up_left-18-16-4.music-40-10-60-30.w10",
  ])
  tab
}

fn edit_copy_of(tab: BrowserTab, name: Str) {
  tab.click("Screens")
  tab.click("Edit a copy of {name}")
  if tab.is_visible("Replace") { tab.click("Replace") }
}

test "Undo brings back the draft that a copy replaced, with its name, and Redo the copy" {
  tab = open_with_courses()
  tab.type("Course name", "Masterpiece")
  edit_copy_of(tab, "A")
  tab.type("Course name", "A, harder")
  tab.click("Undo")
  expect tab.value("Course name") == "Masterpiece" and tab.count(css(".window")) == 2
  tab.click("Redo")
  expect tab.value("Course name") == "A, harder" and tab.count(css(".window")) == 0
}

type Step = turn | nudge | add | copy_a | copy_b

fn carry_out(tab: BrowserTab, step: Step) {
  match step {
    :turn => tab.click("Turn badge")
    :nudge => tab.press_in("The badge", "down")
    :add => add_window(tab, "Music")
    :copy_a => edit_copy_of(tab, "A")
    :copy_b => edit_copy_of(tab, "B")
  }
}

test "whichever step follows which, Undo and Redo pass through just the drafts that there were" {
  set_time_limit(120s)
  tab = open_with_courses()
  tab.type("Course name", "Mine")
  var drafts: List<Desktop> = [saved_draft(tab)]
  for first in Step.all {
    for second in Step.all {
      for step in [first, second] {
        carry_out(tab, step)
        if saved_draft(tab) != drafts.last() { drafts.push(saved_draft(tab)) }
      }
    }
  }

  for draft in reverse drafts[..drafts.size - 1] {
    tab.click("Undo")
    expect saved_draft(tab) == draft
  }

  expect tab.is_disabled("Undo")
  for draft in drafts[1..] {
    tab.click("Redo")
    expect saved_draft(tab) == draft
  }
}

test "a draft that isn't kept isn't lost to a click on Edit a copy" {
  tab = open_with_courses()
  tab.type("Course name", "Masterpiece")
  tab.click("Screens")
  tab.click("Edit a copy of A")
  tab.reload()
  tab.click("Make")
  expect tab.value("Course name") == "Masterpiece" and tab.count(css(".window")) == 2
}

test "Edit a copy asks first only if the draft would be lost, and Cancel leaves it alone" {
  tab = open_with_courses()
  for name in ["A", "B"] {
    tab.click("Screens")
    tab.click("Edit a copy of {name}")
    expect tab.value("Course name") == name
  }

  tab.click("Turn badge")
  turned = saved_draft(tab)
  tab.click("Screens")
  tab.click("Edit a copy of A")
  expect tab.is_visible("Replace your draft?")
  tab.click("Cancel")
  expect saved_draft(tab) == turned and tab.address() == "/#screens"
}

test "Undo brings back a replaced draft after 1,200 steps, and the question says what ends that" {
  set_time_limit(180s)
  tab = keep_slope()
  tab.click("Make")
  add_window(tab, "Music")
  replaced = saved_draft(tab)
  for button in ["Screens", "Edit a copy of My Desktop"] { tab.click(button) }
  question = tab.texts(css("dialog")).join("")
  tab.click("Replace")
  tab.focus("The badge")
  for _ in 0..600 {
    for key in ["left", "right"] { tab.press(key) }
  }

  for _ in 0..1201 { tab.press("ctrl+z") }
  expect saved_draft(tab) == replaced and tab.texts(css(".window")) == ["Notes", "Paint", "Music"]
  expect question.contains("until you close or reload this page, or edit in another tab.")
}

test "closing or undoing a window in the middle of its drag ends the drag, and the arrows do nothing" {
  tab = open_muted("/#make")
  pull(tab, (50.0, 30.0), (53.0, 32.0))
  tab.press("delete")
  expect tab.texts(css(".window")) == ["Notes"]
  tab.press("right")
  tab.pointer_up()
  expect number_in(tab, ".app-notes", "x") == 0.0 and badge_center(tab) == (16.0, 36.0)
  tab.click("Undo")
  expect paint_frame(tab) == (42.0, 22.0, 26.0, 18.0) and tab.is_disabled("Undo")

  before = saved_draft(tab)
  add_window(tab, "Music")
  pull(tab, (36.0, 12.0), (39.0, 14.0))
  tab.press("ctrl+z")
  expect tab.texts(css(".window")) == ["Notes", "Paint"]
  tab.press("right")
  tab.pointer_up()
  expect saved_draft(tab) == before
}

test "once the selected window is closed, the arrows move nothing until Tab selects a piece" {
  tab = open_muted("/#make")
  tab.click("Notes, window 1")
  tab.press("delete")
  tab.press("right")
  expect paint_frame(tab) == (42.0, 22.0, 26.0, 18.0)
  tab.press("tab")
  tab.press("right")
  expect paint_frame(tab) == (43.0, 22.0, 26.0, 18.0)
}
