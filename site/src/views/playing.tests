// Reads back what the playing screen draws.
import test_tabs { css, wait }
import ../helpers { make_slope, open_muted, play_until, win_first_screen }

with test_tabs

test "only corners where the badge fits glow, and a pop-up goes when it's bumped" {
  // Notes covers the top left corner, and the badge is about to bump the pop-up over the top right.
  tab = open_muted("/#course-41.up_right-80-20-4.notes-0-0-20-10~pop_up-70-0-96-10.47t3t3t26t65")
  expect tab.count(css(".goal")) == 3 and tab.count(css(".goal[data-corner=top_left]")) == 0
  expect tab.count(css(".window")) == 2
  tab.click("Start")
  wait(2s)
  expect tab.texts(css(".window")) == ["Notes"]
}

test "on a phone, the label of a recorded run doesn't cover the desktop" {
  tab = open_muted("/#play")
  tab.resize(390, 800)
  tab.click("Show me")
  expect not tab.bounding_box(css(".caption")).overlaps(tab.bounding_box(css(".screen")))
}

test "at any size, each label is in full view and clear of everything, and the desktop stays put" {
  set_time_limit(120s)
  longest_name = "57".repeat(30)
  tab = open_muted(each("/#play", "/#course-{longest_name}.down_left-70-34-4..5w3w3w3w118"))
  for (width, height) in [
    (320, 568), (390, 800), (600, 320), (844, 390), (768, 1024), (1280, 720),
  ] {
    tab.resize(width, height)
    desktop = tab.bounding_box(css(".screen"))
    for (button, label) in [("Show me", "Recorded run"), ("Pause", "Paused")] {
      tab.click(button)
      box = tab.bounding_box(css(".caption", text: label))
      expect box.x >= 0.0 and box.x + box.width <= F64(width)
      expect box.y >= 0.0 and box.y + box.height <= F64(height)
      expect not tab.overflows_horizontally(css(".caption"))
      expect tab.bounding_box(css(".screen")) == desktop
      for other in tab.bounding_boxes(css(".screen, .marquee, .chin, .hint")) {
        expect not box.overlaps(other)
      }
    }

    tab.click("My turn")
  }
}

test "the hint goes with the corner, and Play again brings it back" {
  tab = open_muted("/#play")
  win_first_screen(tab)
  expect tab.has_text(css(".verdict"), "after 3 bounces") and tab.count(css(".hint")) == 0
  tab.click("Play again")
  expect tab.has_text(css(".hint"), "Hold →")
}

test "on any kind of desktop, played or watched, there's a hint exactly until the game is over" {
  link = "/#course-41.up_left-16-16-4..10"
  (address, start) = each(
    ("/#play", "Start"),
    ("/#play", "Show me"),
    (link, "Start"),
    (link, "Show me"),
    ("/#make", "Start"),
  )

  tab = if address == "/#make" { make_slope() } else { open_muted(address) }
  if address == "/#make" { tab.click("Solve it") }
  always(
    () => tab.count(css(".hint")) + tab.count(css(".verdict")) == 1,
    () => {
      for button in [start, "Pause", "Resume"] { tab.click(button) }
      if address == "/#play" { win_first_screen(tab) } else { wait(2s) }
    },
  )
  expect tab.count(css(".verdict")) == 1
}

test "at any size, the buttons alone rewind and aim, and nothing covers or moves the desktop" {
  set_time_limit(120s)
  (width, height) = each((320, 568), (390, 800), (600, 320), (1280, 650), (1280, 720))
  tab = open_muted("/#play")
  tab.resize(width, height)
  desktop = tab.bounding_box(css(".screen"))
  for button in ["Start", "Rewind", "Tall", "Tall", "Resume"] {
    if button == "Rewind" { play_until(tab, bounces: 1) }
    tab.click(button)
    expect tab.bounding_box(css(".screen")) == desktop
      and not tab.overflows_horizontally(css("html"))
    boxes =
      tab.bounding_boxes(css(".screen, .caption, .monitor .mark, .chin button, .how-to-aim, .hint"))
    for i, box in boxes {
      expect box.x >= 0.0 and box.x + box.width <= F64(width)
      expect boxes[..i].all(other => not other.overlaps(box))
    }
  }

  for button in ["Tall", "Wide", "Rewind", "Forward", "Show me", "Restart", "Pause"] {
    box = tab.bounding_box(button)
    expect box.y + box.height <= F64(height) and not tab.overflows_horizontally(button)
    if width < 1280 and button is "Rewind" | "Forward" { expect min(box.width, box.height) >= 44.0 }
  }

  wait(3s)
  expect tab.has_text(css(".verdict"), "Top left, after 1 bounce.")
  expect tab.bounding_box(css(".screen")) == desktop and not tab.overflows_horizontally(css("html"))
}
