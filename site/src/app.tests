import test_tabs { css, open_tab }

with test_tabs

test "a desktop is drawn with its windows, and only its uncovered corners glow" {
  tab = open_tab("/")
  screen = `[aria-label="Last Corner Standing"]`
  expect tab.texts(css("{screen} .window")) == ["Files", "Music", "Charts"]
  expect tab.attribute(css("{screen} .app-charts"), "x") == "72"
  expect tab.attribute(css("{screen} .goal"), "data-corner") == "top_right"
  expect tab.attribute(css("{screen} .logo"), "x") == "62"
}
