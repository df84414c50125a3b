// Solving a draft, and keeping it then or later.
import test_tabs { BrowserTab, css, wait }
import ../helpers { make_slope, move_badge, win_in_none, win_in_three }

with test_tabs

// Goes to Screens, and reads the name and the par of each course there.
fn shelf(tab: BrowserTab) -> List<Text> {
  tab.click("Screens")
  tab.texts(css(".shelf li")).map(text => text.replace("Notes Paint ", ""))
}

test "a solved draft can still be kept after Play again and a reload" {
  tab = make_slope()
  tab.click("Solve it")
  win_in_three(tab)
  tab.click("Play again")
  tab.click("Edit")
  tab.reload()
  expect tab.is_visible("Solved in 3 bounces.")
  expect shelf(tab).is_empty()
  tab.click("Make")
  tab.click("Keep course")
  expect tab.is_visible("Copy link") and not tab.is_visible("Keep course")
  expect shelf(tab) == ["My Desktop Par 6"]
}

type Step = win_slowly | win_quickly | give_up | shift | rename | reload | keep

// The draft is the slope, or the slope with its badge shifted one place down its diagonal.
data Win { is_shifted: Bool, bounces: Int }

test "whatever is done in whatever order, the editor offers the run that the player is owed" (
  steps: [Step; 10],
) {
  set_time_limit(120s)
  tab = make_slope()
  var is_shifted = false, name = "My Desktop", remembered: Win? = none, kept = List<(Text, Win)>()
  for step in steps {
    match step {
      :win_slowly | :win_quickly => {
        tab.click("Solve it")
        if step == :win_slowly { win_in_three(tab) } else { win_in_none(tab) }
        bounces = if step == :win_slowly { 3 } else { 0 }
        if remembered is not some(win) or win.is_shifted != is_shifted or bounces < win.bounces {
          remembered = Win { is_shifted, bounces }
        }

        tab.press("r")
        tab.click("Edit")
      }
      :give_up => {
        tab.click("Solve it")
        tab.press("up")
        wait(250ms)
        tab.click("Edit")
      }
      :shift => {
        for key in if is_shifted { ["left", "up"] } else { ["right", "down"] } {
          move_badge(tab, key)
        }

        is_shifted = not is_shifted
      }
      :rename => {
        name = if name == "Slope" { "My Desktop" } else { "Slope" }
        tab.type("Course name", name)
      }
      :reload => tab.reload()
      :keep => if tab.is_visible("Keep course") {
        tab.click("Keep course")
        kept.push((name, remembered else panic("nothing has been solved")))
      }
    }

    if remembered is some(win) and win.is_shifted == is_shifted {
      expect tab.texts(css(".hint")) == ["Solved in {win.bounces} bounces."]
      expect tab.is_visible("Copy link") == kept.has((name, win))
      expect tab.is_visible("Keep course") == not kept.has((name, win))
    } else {
      expect not tab.has_text(css(".hint"), "Solved")
      expect not tab.is_visible("Copy link") and not tab.is_visible("Keep course")
    }
  }

  expect shelf(tab)
    == kept.map(((title, win)) => "{title} Par {if win.bounces == 0 { 2 } else { 6 }}")
}
