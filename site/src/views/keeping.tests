// Solving a draft, and keeping it then or later.
import random
import test_tabs { BrowserTab, css, wait }
import ../helpers {
  add_window, badge_center, copied_link, make_slope, move_badge, number_in, open_muted, win_in_none,
  win_in_three,
}

with test_tabs

// Goes to Screens, and reads the name and the par of each course there.
fn shelf(tab: BrowserTab) -> List<Text> {
  tab.click("Screens")
  tab.texts(css(".shelf li")).map(text => text.replace("Notes Paint ", ""))
}

test "a solved draft can still be kept after Play again and a reload" {
  tab = make_slope()
  tab.click("Solve it")
  win_in_three(tab)
  tab.click("Play again")
  tab.click("Edit")
  tab.reload()
  expect tab.is_visible("Solved in 3 bounces.")
  expect shelf(tab).is_empty()
  tab.click("Make")
  tab.click("Keep course")
  expect tab.is_visible("Copy link") and not tab.is_visible("Keep course")
  expect shelf(tab) == ["My Desktop Par 6"]
}

fn standing(tab: BrowserTab) -> Text { tab.texts(css(".hint")).join("") }

fn has_offer(tab: BrowserTab) -> Bool {
  tab.is_visible("Keep course") or tab.is_visible("Copy link") or standing(tab).contains("Solved")
}

test "Keep course after a worse corner keeps the best run" {
  tab = make_slope()
  tab.click("Solve it")
  win_in_three(tab)
  tab.press("r")
  win_in_none(tab)
  tab.press("r")
  win_in_three(tab)
  expect tab.is_focused("Keep course")
  tab.click("Keep course")
  expect tab.is_focused("Copy link") and shelf(tab) == ["My Desktop Par 2"]
  tab.click("Play My Desktop")
  tab.click("Show me")
  wait(2s)
  expect badge_center(tab) == (90.0, 54.0)
}

test "the offer outlasts a new name, goes with any other change, and comes back when that's reversed" {
  tab = make_slope()
  tab.click("Solve it")
  win_in_three(tab)
  tab.click("Make")
  tab.type("Course name", "")
  expect standing(tab) == "Solved in 3 bounces. Give the course a short name."
  expect tab.is_disabled("Keep course")
  tab.type("Course name", "Slope")
  expect tab.is_enabled("Keep course")
  move_badge(tab, "up")
  expect not has_offer(tab)
  tab.reload()
  expect not has_offer(tab)
  move_badge(tab, "down")
  expect standing(tab) == "Solved in 3 bounces." and tab.is_focused("The badge")
  tab.click("Keep course")
  expect shelf(tab) == ["Slope Par 6"]
}

// Moves the slope's badge one place down its diagonal.
fn shift(tab: BrowserTab) {
  move_badge(tab, "right")
  move_badge(tab, "down")
}

test "a corner on another desktop replaces a better run" {
  tab = make_slope()
  tab.click("Solve it")
  win_in_none(tab)
  tab.click("Make")
  shift(tab)
  tab.click("Solve it")
  win_in_three(tab)
  tab.click("Make")
  expect standing(tab) == "Solved in 3 bounces."
  tab.click("Undo")
  tab.click("Undo")
  expect badge_center(tab) == (80.0, 44.0) and not has_offer(tab)
}

test "Edit a copy asks first if the draft is kept, but its remembered run isn't" {
  tab = make_slope()
  for name in ["Slope", "Shifted"] {
    if name == "Shifted" { shift(tab) }
    tab.type("Course name", name)
    tab.click("Solve it")
    win_in_three(tab)
    tab.click("Keep course")
    tab.click("Make")
  }

  tab.click("Solve it")
  win_in_none(tab)
  tab.click("Screens")
  tab.click("Edit a copy of Slope")
  expect tab.is_visible("Replace your draft?")
  tab.click("Cancel")
  tab.click("Make")
  tab.click("Keep course")
  expect shelf(tab) == ["Slope Par 6", "Shifted Par 6", "Shifted Par 2"]
  tab.click("Edit a copy of Slope")
  expect tab.value("Course name") == "Slope" and not has_offer(tab)
}

test "a trial's ending keeps the desktop that was solved, under the name that the draft has now" {
  tab = make_slope()
  tab.click("Solve it")
  win_in_three(tab)
  tab.click("Make")
  move_badge(tab, "up")
  tab.type("Course name", " ")
  tab.click("Play")
  expect tab.is_disabled("Keep course")
  tab.click("Make")
  tab.type("Course name", "Slope")
  tab.click("Play")
  tab.click("Keep course")
  expect shelf(tab) == ["Slope Par 6"] and number_in(tab, ".shelf .logo", "y") == 38.0
}

test "closing a window and adding it again brings the offer back" {
  tab = make_slope()
  for title in ["Music", "Files"] { add_window(tab, title) }
  tab.click("Solve it")
  win_in_none(tab)
  tab.click("Keep course")
  tab.click("Make")
  tab.press_in("Music, window 3", "delete")
  expect not has_offer(tab)
  add_window(tab, "Music")
  expect standing(tab) == "Solved in 0 bounces." and tab.is_visible("Copy link")
}

test "of two tabs that solve the draft at once, the better run is remembered, though it ends first" {
  tab = make_slope()
  other = open_muted("/#make")
  other.click("Solve it")
  tab.click("Solve it")
  other.click("Start")
  win_in_three(tab)
  tab.click("Keep course")
  expect other.is_visible("Copy link") and shelf(tab) == ["My Desktop Par 2"]
}

test "a trial's ending still keeps its own desktop once another tab has solved a different one" {
  tab = make_slope()
  tab.click("Solve it")
  win_in_three(tab)
  other = open_muted("/#make")
  shift(other)
  other.click("Solve it")
  win_in_none(other)
  tab.click("Keep course")
  expect shelf(tab) == ["My Desktop Par 6"] and number_in(tab, ".shelf .logo", "y") == 38.0
}

test "a corner that couldn't be saved can be kept once there's room" {
  tab = make_slope()
  tab.click("Solve it")
  tab.set_storage_full(true)
  win_in_three(tab)
  tab.press("r")
  tab.click("Edit")
  tab.set_storage_full(false)
  tab.click("Keep course")
  expect shelf(tab) == ["My Desktop Par 6"]
}

type Step = win_slowly | win_quickly | give_up | shift | rename | reload | keep

// The draft is the slope, or the slope with its badge shifted one place down its diagonal.
data Win { is_shifted: Bool, bounces: Int }

test "whatever is done in whatever order, the editor offers the run that the player is owed" {
  set_time_limit(120s)
  var rng = random.new(each(0..4))
  tab = make_slope()
  var is_shifted = false, name = "My Desktop", remembered: Win? = none, kept = List<(Text, Win)>()
  for _ in 0..50 {
    step = Step.all[rng.below(Step.all.size)]
    match step {
      :win_slowly | :win_quickly => {
        tab.click("Solve it")
        if step == :win_slowly { win_in_three(tab) } else { win_in_none(tab) }
        bounces = if step == :win_slowly { 3 } else { 0 }
        if remembered is not some(win) or win.is_shifted != is_shifted or bounces < win.bounces {
          remembered = Win { is_shifted, bounces }
        }

        tab.press("r")
        tab.click("Edit")
      }
      :give_up => {
        tab.click("Solve it")
        tab.press("up")
        wait(250ms)
        tab.click("Edit")
      }
      :shift => {
        for key in if is_shifted { ["left", "up"] } else { ["right", "down"] } {
          move_badge(tab, key)
        }

        is_shifted = not is_shifted
      }
      :rename => {
        name = if name == "Slope" { "My Desktop" } else { "Slope" }
        tab.type("Course name", name)
      }
      :reload => tab.reload()
      :keep => if tab.is_visible("Keep course") {
        tab.click("Keep course")
        kept.push((name, remembered else panic("nothing has been solved")))
      }
    }

    if remembered is some(win) and win.is_shifted == is_shifted {
      expect standing(tab) == "Solved in {win.bounces} bounces."
      expect tab.is_visible("Copy link") == kept.has((name, win))
      expect tab.is_visible("Keep course") == not kept.has((name, win))
    } else {
      expect not has_offer(tab)
    }
  }

  expect shelf(tab)
    == kept.map(((title, win)) => "{title} Par {if win.bounces == 0 { 2 } else { 6 }}")
}

// From here, the badge goes straight into the bottom left corner.
fn aim_at_corner(tab: BrowserTab) {
  tab.click("Turn badge")
  tab.focus("The badge")
  for _ in 0..4 { tab.press("down") }
}

fn make_and_keep(tab: BrowserTab, name: Str) {
  tab.type("Course name", name)
  tab.click("Solve it")
  tab.click("Start")
  wait(1s)
  tab.click("Keep course")
}

test "a course is kept only after it's solved, and a change has to be solved again" {
  tab = open_muted("/#make")
  tab.click("Solve it")
  tab.click("Start")
  wait(1s)
  expect not tab.is_visible("Keep course") and not tab.is_visible("Show me")
  tab.click("Edit")
  aim_at_corner(tab)
  make_and_keep(tab, "Sitter")
  tab.click("Make")
  tab.press_in("The badge", "up")
  tab.click("Solve it")
  expect not tab.is_visible("Keep course") and not tab.is_visible("Copy link")
  tab.visit("/#screens")
  expect tab.texts(css(".shelf li")) == ["Notes Paint Sitter Par 2"]
  expect number_in(tab, ".shelf .logo", "y") == 38.0
}

test "a kept course opens in a friend's browser, where its run can be watched" {
  tab = open_muted("/#make")
  aim_at_corner(tab)
  make_and_keep(tab, "Für <dich> #1")
  tab.click("Copy link")
  friend = open_muted(copied_link(tab), browser: "friend")
  expect friend.texts(css("h1")) == ["Für <dich> #1"]
  friend.click("Show me")
  wait(1s)
  expect badge_center(friend) == (6.0, 54.0)
}

test "a course can be deleted and brought back, and two tabs don't lose each other's" {
  tab = open_muted("/#make")
  other = open_muted("/#make")
  aim_at_corner(tab)
  make_and_keep(tab, "One")
  make_and_keep(other, "Two")
  tab.click("Screens")
  tab.click("Delete One")
  expect tab.texts(css(".shelf h2")) == ["Two"]
  tab.click("Undo")
  expect tab.texts(css(".shelf h2")) == ["Two", "One"]
  tab.click("Edit a copy of One")
  expect tab.value("Course name") == "One"
}
