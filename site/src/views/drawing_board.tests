// Choosing pieces and moving them, while the draft changes underneath.
import random
import test_tabs { BrowserTab, css }
import ../helpers { add_window, badge_center, menu_item, number_in, open_muted, saved_draft, store_draft }
import ../rules/desktop { App }

with test_tabs

// No two windows here have the same app, so that's how the player tells them apart.
type Choice = badge | window(App)

fn choices(draft: Desktop) -> List<Choice> {
  draft.windows.map(window => Choice.window(window.app)) + [Choice.badge]
}

fn label_and_middle(draft: Desktop, choice: Choice) -> (Text, F64, F64) {
  for i, window in draft.windows {
    if choice != :window(window.app) { continue }
    return (
      "{window.app.title}, window {i + 1}",
      F64(window.frame.left + window.frame.right) / 2.0,
      F64(window.frame.top + window.frame.bottom) / 2.0,
    )
  }

  ("The badge", F64(draft.start.x), F64(draft.start.y))
}

fn moved_down(take draft: Desktop, chosen: Choice?) -> Desktop {
  if chosen == :badge and draft.start.y < 54 { draft.start.y += 2 }
  for edit window in draft.windows {
    if chosen == :window(window.app) and window.frame.bottom < 60 {
      window.frame = window.frame.shifted(0, 1)
    }
  }

  draft
}

fn is_drawn(tab: BrowserTab, draft: Desktop) -> Bool {
  tab.texts(css(".window")) == draft.windows.map(window => Text(window.app.title))
    and draft.windows.all(it => number_in(tab, ".app-{it.app.name}", "x") == F64(it.frame.left))
    and badge_center(tab) == (F64(draft.start.x), F64(draft.start.y))
}

type Step = tab_to | grab | touch | let_go | add | delete | undo | redo | other_tab | arrow
const steps = Step.all.list() + [:grab, :add, :undo, :arrow, :arrow, :arrow]

test "whatever changes the draft ends a drag, and an arrow moves just the piece that was chosen" {
  set_time_limit(120s)
  var rng = random.new(each(0..4))
  tab = open_muted("/#make")
  store_draft(tab, drafting.first_draft())
  var chosen: Choice? = none, is_button_down = false, is_dragging = false
  for _ in 0..100 {
    step = steps[rng.below(steps.size)]
    if is_button_down and step is :grab | :touch | :let_go | :add {
      before_release = saved_draft(tab)
      tab.pointer_up()
      expect is_dragging or saved_draft(tab) == before_release
      (is_button_down, is_dragging) = (false, false)
    }

    before = saved_draft(tab)
    choice = choices(before)[rng.below(before.windows.size + 1)]
    (label, x, y) = label_and_middle(before, choice)
    match step {
      :tab_to => {
        for target in ["Turn badge", label] { tab.focus(target) }
        chosen = choice
      }
      :grab => {
        tab.point_at(css(".screen"), x, y)
        tab.pointer_down()
        tab.point_at(css(".screen"), x + 2.0, y)
        (chosen, is_button_down, is_dragging) = (choice, true, true)
      }
      // A finger chooses a piece without bringing the focus to it.
      :touch => {
        tab.focus("The badge")
        tab.finger_down(css(".screen"), x, y)
        tab.finger_move(css(".screen"), x - 4.0, y)
        tab.finger_up()
        chosen = choice
      }
      :let_go => {}
      // That leaves the focus on the menu, where the arrows aren't the board's.
      :add => if App.all[..5].first_where(it => not choices(before).has(:window(it))) is some(app) {
        add_window(tab, app.title)
        tab.focus("Turn badge")
        chosen = none
      }
      :delete => tab.press("delete")
      :undo => tab.press("ctrl+z")
      :redo => tab.press("ctrl+shift+z")
      // There's no telling which of another tab's windows is which.
      :other_tab => if before.windows.size > 1 {
        store_draft(tab, Desktop { ..before, windows: before.windows[1..] })
        if chosen != :badge { chosen = none }
      }
      :arrow => {
        tab.press("down")
        expect saved_draft(tab) == moved_down(before, chosen)
      }
    }

    after = saved_draft(tab)
    if after != before { is_dragging = false }
    if chosen is some(it) and not choices(after).has(it) { chosen = none }
    expect is_dragging or is_drawn(tab, after)
  }
}

test "Add window selects nothing if another tab has just filled the desktop" {
  tab = open_muted("/#make")
  tab.click("Add window")
  var full = drafting.first_draft()
  for _ in 0..14 { drafting.add(edit full, :files) }
  store_draft(tab, full)
  tab.click(menu_item("Music"))
  expect saved_draft(tab) == full and tab.is_disabled("Close window")
}
