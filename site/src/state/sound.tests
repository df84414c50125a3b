import test_tabs { open_tab }
import ../helpers { win_first_screen }

with test_tabs

test "a game plays through with the sound on, and turning it off is remembered" {
  tab = open_tab("/#play")
  tab.set_frame_rate(4)
  expect tab.attribute("Sound", "aria-pressed") == "true"
  win_first_screen(tab)
  expect tab.is_visible("Perfect corner!")
  tab.click("Sound")
  tab.reload()
  expect tab.attribute("Sound", "aria-pressed") == "false"
}
