// The cloth that a corner leaves.
import test_tabs { css }
import ../helpers { number_in, open_muted, win_first_screen }

with test_tabs

test "threads are on top by turns, and the cloth is centered on the corner" {
  tab = open_muted("/#play")
  win_first_screen(tab)

  // Both begin in an even column, where only the second, which falls, has a dash.
  offsets = [1, 2].map(
    n => number_in(tab, ".backdrop .over > :nth-child({n})", "stroke-dashoffset").to_fixed(2)
  )
  expect offsets == ["2.12", "0.71"]
  expect tab.attribute(css("#cloth"), "viewBox") == "-48 -30 288 180"
}

test "the pattern is saved as a picture that stands alone" {
  tab = open_muted("/#play")
  tab.set_frame_rate(4)
  win_first_screen(tab)
  tab.click("Save pattern")
  [file] = tab.downloads() else panic("there should be one file")
  expect file.name == "Fresh Install.svg"
  expect file.text().contains(`xmlns="http://www.w3.org/2000/svg"`)
  expect file.text().contains(`d="M30 2L86 58"`) and file.text().contains(`stroke="#a68bff"`)
}
