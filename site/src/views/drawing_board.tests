// Choosing pieces, and moving them by drags and arrows, even while the draft changes underneath.
import random
import test_tabs { BrowserTab, css }
import ../helpers {
  add_window, badge_center, badge_size, frame_of, number_in, open_muted, saved_draft, selected,
  store_draft,
}
import ../rules/desktop { App, Desktop }

with test_tabs

const paint = "Paint, window 2"

fn paint_frame(tab: BrowserTab) -> (F64, F64, F64, F64) { frame_of(tab, ".app-paint") }

// Presses at one point of the screen and moves to another, without letting go.
fn pull(tab: BrowserTab, from: (F64, F64), to: (F64, F64)) {
  tab.point_at(css(".screen"), from.0, from.1)
  tab.pointer_down()
  tab.point_at(css(".screen"), to.0, to.1)
}

test "a window is dragged and resized, and each drag is one step to undo" {
  tab = open_muted("/#make")
  pull(tab, (50.0, 30.0), (55.0, 20.0))
  tab.point_at(css(".screen"), 60.0, 25.0)
  tab.pointer_up()
  expect paint_frame(tab) == (52.0, 17.0, 26.0, 18.0)
  pull(tab, (78.0, 35.0), (105.0, 31.0))
  tab.pointer_up()
  expect paint_frame(tab) == (52.0, 17.0, 44.0, 14.0)
  tab.click("Undo")
  tab.click("Undo")
  expect paint_frame(tab) == (42.0, 22.0, 26.0, 18.0) and tab.is_disabled("Undo")
  tab.click("Redo")
  tab.reload()
  expect paint_frame(tab) == (52.0, 17.0, 26.0, 18.0)
}

test "a drag that's interrupted changes nothing" {
  tab = open_muted("/#make")
  pull(tab, (16.0, 36.0), (26.0, 46.0))
  expect badge_center(tab) == (26.0, 46.0)
  tab.press("escape")
  tab.pointer_up()
  expect badge_center(tab) == (16.0, 36.0)

  tab.finger_down(css(".screen"), 50.0, 30.0)
  tab.finger_move(css(".screen"), 60.0, 40.0)
  expect paint_frame(tab) == (52.0, 32.0, 26.0, 18.0)
  tab.cancel_touch()
  expect paint_frame(tab) == (42.0, 22.0, 26.0, 18.0) and tab.is_disabled("Undo")
}

test "Escape calls off a resize by the handle" {
  tab = open_muted("/#make")
  tab.click(paint)
  pull(tab, (68.0, 40.0), (78.0, 45.0))
  expect paint_frame(tab) == (42.0, 22.0, 36.0, 23.0)
  tab.press("escape")
  tab.pointer_up()
  expect paint_frame(tab) == (42.0, 22.0, 26.0, 18.0)
}

test "whatever the pointer takes hold of, Escape lets go of it and the arrows then move it" {
  (grip, moved) = each(
    ((50.0, 30.0), ".app-paint"),
    ((68.0, 40.0), ".app-paint"),
    ((10.0, 10.0), ".app-notes"),
    ((16.0, 36.0), ".logo"),
  )

  tab = open_muted("/#make")
  tab.click(paint)
  tab.focus(each(paint, "Course name", "Turn badge"))
  left = number_in(tab, moved, "x")
  pull(tab, grip, (grip.0 + 4.0, grip.1 + 4.0))
  tab.press("escape")
  tab.pointer_up()
  expect tab.is_disabled("Undo")
  tab.press("right")
  expect number_in(tab, moved, "x") == left + if moved == ".logo" { 2.0 } else { 1.0 }
}

test "another tab's change in the middle of a drag isn't overwritten" {
  tab = open_muted("/#make")
  other = open_muted("/#make")
  pull(tab, (50.0, 30.0), (60.0, 30.0))
  other.focus(paint)
  other.click("Close window")
  tab.pointer_up()
  expect tab.texts(css(".window")) == ["Notes"] and tab.is_disabled("Undo")
}

test "the arrow keys move a piece, and with Shift they resize a window" {
  tab = open_muted("/#make")
  tab.press_in(paint, "left")
  tab.press("shift+down")
  expect paint_frame(tab) == (41.0, 22.0, 26.0, 19.0)
  tab.press_in("The badge", "up")
  expect badge_center(tab) == (16.0, 34.0) and tab.is_disabled("Close window")
}

test "the bare desktop selects nothing, and no key resizes or deletes the badge" {
  tab = open_muted("/#make")
  tab.click(paint)
  tab.point_at(css(".screen"), 80.0, 50.0)
  tab.pointer_down()
  tab.pointer_up()
  for key in ["right", "delete"] { tab.press(key) }
  expect selected(tab) is none and is_drawn(tab, drafting.first_draft())
  expect tab.is_disabled("Close window") and tab.is_disabled("Undo")

  tab.click("The badge")
  tab.press("shift+right")
  expect badge_center(tab) == (18.0, 36.0) and badge_size(tab) == (12.0, 12.0)
  moved = saved_draft(tab)
  for key in ["ctrl+right", "delete"] { tab.press(key) }
  expect saved_draft(tab) == moved and is_drawn(tab, moved)
}

test "closing or undoing a window in the middle of its drag ends the drag, and the arrows do nothing" {
  tab = open_muted("/#make")
  pull(tab, (50.0, 30.0), (53.0, 32.0))
  tab.press("delete")
  expect tab.texts(css(".window")) == ["Notes"]
  tab.press("right")
  tab.pointer_up()
  expect number_in(tab, ".app-notes", "x") == 0.0 and badge_center(tab) == (16.0, 36.0)
  tab.click("Undo")
  expect paint_frame(tab) == (42.0, 22.0, 26.0, 18.0) and tab.is_disabled("Undo")

  before = saved_draft(tab)
  add_window(tab, "Music")
  pull(tab, (36.0, 12.0), (39.0, 14.0))
  tab.press("ctrl+z")
  expect tab.texts(css(".window")) == ["Notes", "Paint"]
  tab.press("right")
  tab.pointer_up()
  expect saved_draft(tab) == before
}

test "once the selected window is closed, the arrows move nothing until Tab selects a piece" {
  tab = open_muted("/#make")
  tab.click("Notes, window 1")
  tab.press("delete")
  tab.press("right")
  expect paint_frame(tab) == (42.0, 22.0, 26.0, 18.0)
  tab.press("tab")
  tab.press("right")
  expect paint_frame(tab) == (43.0, 22.0, 26.0, 18.0)
}

// No two windows here have the same app, so that's how the player tells them apart.
type Choice = badge | window(App)

fn choices(draft: Desktop) -> List<Choice> {
  draft.windows.map(window => Choice.window(window.app)) + [Choice.badge]
}

fn label_and_middle(draft: Desktop, choice: Choice) -> (Text, F64, F64) {
  for i, window in draft.windows {
    if choice != :window(window.app) { continue }
    return (
      "{window.app.title}, window {i + 1}",
      F64(window.frame.left + window.frame.right) / 2.0,
      F64(window.frame.top + window.frame.bottom) / 2.0,
    )
  }

  ("The badge", F64(draft.start.x), F64(draft.start.y))
}

fn moved_down(take draft: Desktop, chosen: Choice?) -> Desktop {
  if chosen == :badge and draft.start.y < 54 { draft.start.y += 2 }
  for edit window in draft.windows {
    if chosen == :window(window.app) and window.frame.bottom < 60 {
      window.frame = window.frame.shifted(0, 1)
    }
  }

  draft
}

fn is_drawn(tab: BrowserTab, draft: Desktop) -> Bool {
  tab.texts(css(".window")) == draft.windows.map(window => Text(window.app.title))
    and draft.windows.all(it => number_in(tab, ".app-{it.app.name}", "x") == F64(it.frame.left))
    and badge_center(tab) == (F64(draft.start.x), F64(draft.start.y))
}

type Step = tab_to | grab | touch | let_go | add | delete | undo | redo | other_tab | arrow
const steps = Step.all.list() + [:grab, :add, :undo, :arrow, :arrow, :arrow]

test "whatever changes the draft ends a drag, and an arrow moves just the piece that was chosen" {
  set_time_limit(120s)
  var rng = random.new(each(0..4))
  tab = open_muted("/#make")
  store_draft(tab, drafting.first_draft())
  var chosen: Choice? = none, is_button_down = false, is_dragging = false
  for _ in 0..100 {
    step = steps[rng.below(steps.size)]
    if is_button_down and step is :grab | :touch | :let_go | :add {
      before_release = saved_draft(tab)
      tab.pointer_up()
      expect is_dragging or saved_draft(tab) == before_release
      (is_button_down, is_dragging) = (false, false)
    }

    before = saved_draft(tab)
    choice = choices(before)[rng.below(before.windows.size + 1)]
    (label, x, y) = label_and_middle(before, choice)
    match step {
      :tab_to => {
        for target in ["Turn badge", label] { tab.focus(target) }
        chosen = choice
      }
      :grab => {
        tab.point_at(css(".screen"), x, y)
        tab.pointer_down()
        tab.point_at(css(".screen"), x + 2.0, y)
        (chosen, is_button_down, is_dragging) = (choice, true, true)
      }
      // A finger chooses a piece without bringing the focus to it.
      :touch => {
        tab.focus("The badge")
        tab.finger_down(css(".screen"), x, y)
        tab.finger_move(css(".screen"), x - 4.0, y)
        tab.finger_up()
        chosen = choice
      }
      :let_go => {}
      // That leaves the focus on the menu, where the arrows aren't the board's.
      :add => if App.all[..5].first_where(it => not choices(before).has(:window(it))) is some(app) {
        add_window(tab, app.title)
        tab.focus("Turn badge")
        chosen = none
      }
      :delete => tab.press("delete")
      :undo => tab.press("ctrl+z")
      :redo => tab.press("ctrl+shift+z")
      // There's no telling which of another tab's windows is which.
      :other_tab => if before.windows.size > 1 {
        store_draft(tab, Desktop { ..before, windows: before.windows[1..] })
        if chosen != :badge { chosen = none }
      }
      :arrow => {
        tab.press("down")
        expect saved_draft(tab) == moved_down(before, chosen)
      }
    }

    after = saved_draft(tab)
    if after != before { is_dragging = false }
    if chosen is some(it) and not choices(after).has(it) { chosen = none }
    expect is_dragging or is_drawn(tab, after)
  }
}
