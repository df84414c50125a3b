// Undo and Redo, and replacing the draft with a copy of a course.
import test_tabs { BrowserTab, css }
import ../helpers {
  add_window, badge_center, keep_slope, open_muted, saved_draft, selected, store_library,
}

with test_tabs

// The shelf has a course named A, and one named B that has a window.
fn open_with_courses() -> BrowserTab {
  tab = open_muted("/#make")
  store_library(tab, courses: [
    "41.up_left-18-16-4..w10", "42.up_left-18-16-4.music-40-10-60-30.w10",
  ])
  tab
}

fn edit_copy_of(tab: BrowserTab, name: Str) {
  tab.click("Screens")
  tab.click("Edit a copy of {name}")
  if tab.is_visible("Replace") { tab.click("Replace") }
}

test "Undo brings back the draft that a copy replaced, with its name, and Redo the copy" {
  tab = open_with_courses()
  tab.type("Course name", "Masterpiece")
  edit_copy_of(tab, "A")
  tab.type("Course name", "A, harder")
  tab.click("Undo")
  expect tab.value("Course name") == "Masterpiece" and tab.count(css(".window")) == 2
  tab.click("Redo")
  expect tab.value("Course name") == "A, harder" and tab.count(css(".window")) == 0
}

type Step = turn | nudge | add | copy_a | copy_b

fn carry_out(tab: BrowserTab, step: Step) {
  match step {
    :turn => tab.click("Turn badge")
    :nudge => tab.press_in("The badge", "down")
    :add => add_window(tab, "Music")
    :copy_a => edit_copy_of(tab, "A")
    :copy_b => edit_copy_of(tab, "B")
  }
}

test "whichever step follows which, Undo and Redo pass through just the drafts that there were" {
  set_time_limit(120s)
  tab = open_with_courses()
  tab.type("Course name", "Mine")
  var drafts: List<Desktop> = [saved_draft(tab)]
  for first in Step.all {
    for second in Step.all {
      for step in [first, second] {
        carry_out(tab, step)
        if saved_draft(tab) != drafts.last() { drafts.push(saved_draft(tab)) }
      }
    }
  }

  for draft in reverse drafts[..drafts.size - 1] {
    tab.click("Undo")
    expect saved_draft(tab) == draft
  }

  expect tab.is_disabled("Undo")
  for draft in drafts[1..] {
    tab.click("Redo")
    expect saved_draft(tab) == draft
  }
}

test "a draft that isn't kept isn't lost to a click on Edit a copy" {
  tab = open_with_courses()
  tab.type("Course name", "Masterpiece")
  tab.click("Screens")
  tab.click("Edit a copy of A")
  tab.reload()
  tab.click("Make")
  expect tab.value("Course name") == "Masterpiece" and tab.count(css(".window")) == 2
}

test "Edit a copy asks first only if the draft would be lost, and Cancel leaves it alone" {
  tab = open_with_courses()
  for name in ["A", "B"] {
    tab.click("Screens")
    tab.click("Edit a copy of {name}")
    expect tab.value("Course name") == name
  }

  tab.click("Turn badge")
  turned = saved_draft(tab)
  tab.click("Screens")
  tab.click("Edit a copy of A")
  expect tab.is_visible("Replace your draft?")
  tab.click("Cancel")
  expect saved_draft(tab) == turned and tab.address() == "/#screens"
}

test "Undo brings back a replaced draft after 1,200 steps, and the question says what ends that" {
  set_time_limit(180s)
  tab = keep_slope()
  tab.click("Make")
  add_window(tab, "Music")
  replaced = saved_draft(tab)
  for button in ["Screens", "Edit a copy of My Desktop"] { tab.click(button) }
  question = tab.texts(css("dialog")).join("")
  tab.click("Replace")
  tab.focus("The badge")
  for _ in 0..600 {
    for key in ["left", "right"] { tab.press(key) }
  }

  for _ in 0..1201 { tab.press("ctrl+z") }
  expect saved_draft(tab) == replaced and tab.texts(css(".window")) == ["Notes", "Paint", "Music"]
  expect question.contains("until you close or reload this page, or edit in another tab.")
}

test "Edit a copy of the very draft asks nothing, selects nothing, and is no step to undo" {
  tab = keep_slope()
  tab.click("Make")
  tab.reload()
  tab.click("Paint, window 2")
  expect selected(tab) == "Paint, window 2"
  for button in ["Screens", "Edit a copy of My Desktop"] { tab.click(button) }
  expect tab.address() == "/#make" and not tab.is_visible("Replace your draft?")
  expect badge_center(tab) == (80.0, 44.0) and selected(tab) is none and tab.is_disabled("Undo")
}

test "a new name from another tab ends Undo, and leaves the badge selected" {
  tab = open_muted("/#make")
  tab.click("The badge")
  tab.press("up")
  expect tab.is_enabled("Undo")
  open_muted("/#make").type("Course name", "Mine")
  expect tab.value("Course name") == "Mine" and tab.is_disabled("Undo")
  expect selected(tab) == "The badge"
  tab.press("up")
  expect badge_center(tab) == (16.0, 32.0)
}
