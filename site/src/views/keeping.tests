// Solving a draft, and keeping it then or later.
import test_tabs { BrowserTab, css }
import ../helpers { make_slope, win_in_three }

with test_tabs

// Goes to Screens, and reads the name and the par of each course there.
fn shelf(tab: BrowserTab) -> List<Text> {
  tab.click("Screens")
  tab.texts(css(".shelf li")).map(text => text.replace("Notes Paint ", ""))
}

test "a solved draft can still be kept after Play again and a reload" {
  tab = make_slope()
  tab.click("Solve it")
  win_in_three(tab)
  tab.click("Play again")
  tab.click("Edit")
  tab.reload()
  expect tab.is_visible("Solved in 3 bounces.")
  expect shelf(tab).is_empty()
  tab.click("Make")
  tab.click("Keep course")
  expect tab.is_visible("Copy link") and not tab.is_visible("Keep course")
  expect shelf(tab) == ["My Desktop Par 6"]
}
