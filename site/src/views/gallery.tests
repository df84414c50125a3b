import test_tabs { BrowserTab, becomes_true, css, wait }
import ../rules/catalog { levels }
import ../helpers {
  badge_center, bounces, game_shown, gauge, heading, keep_slope, open_muted, play_until,
  store_library, win_first_screen,
}

with test_tabs

test "at first only one screen is open" {
  tab = open_muted("/#screens")
  expect tab.texts(css(".marquee")) == ["0 of 12 corners hit Your quilt 0 of 36 stars"]
  expect tab.is_enabled("Play Fresh Install") and tab.count(css(".patch:disabled")) == 11
  expect tab.texts(css(".quilt li p"))[..2] == ["Par 6", "Opens after screen 1"]
}

test "a corner is remembered, with its score and its pattern, and play goes on from there" {
  tab = open_muted("/#play")
  win_first_screen(tab)
  tab.reload()
  expect tab.texts(css("h1")) == ["Note to Self"]
  tab.click("Screens")
  expect tab.texts(css(".marquee")) == ["1 of 12 corners hit Your quilt 3 of 36 stars"]
  expect tab.texts(css(".quilt li p"))[..3] == ["Best 3, par 6", "Par 9", "Opens after screen 2"]
  expect tab.attribute(css("#path-1 .under > :last-child .yarn"), "d") == "M30 2L86 58"
  tab.click("Play Fresh Install")
  expect tab.texts(css("h1")) == ["Fresh Install"]
}

test "looking at the quilt pauses the game, and the arrows don't stretch it there" {
  tab = open_muted("/#play")
  tab.click("Start")
  wait(1s)
  left_at = badge_center(tab)
  tab.click("Screens")
  tab.press("down")
  wait(2s)
  tab.back()
  expect badge_center(tab) == left_at and tab.is_visible("Resume")
}

test "a corner in one tab opens the next screen in another" {
  other = open_muted("/#screens")
  win_first_screen(open_muted("/#play"))
  expect other.is_enabled("Play Note to Self")
}

test "play goes on when nothing can be saved" {
  tab = open_muted("/#play")
  tab.set_storage_full(true)
  win_first_screen(tab)
  tab.click("Next screen")
  expect tab.texts(css("h1")) == ["Note to Self"]
}

test "a random desktop comes with a run that reaches its corner" {
  set_time_limit(120s)
  tab = open_muted("/#screens")
  tab.click("Surprise me")
  expect becomes_true(2s, () => tab.is_visible("Custom course"))
  tab.click("Show me")
  expect becomes_true(60s, () => tab.is_visible("That's one way to do it"))
}

test "the quilt opens just the screens that a saved corner is on, or is before" {
  tab = open_muted("/#screens")

  // The second and the fifth are solved. The eighth has the fifth's run, which doesn't solve it.
  store_library(tab, runs: [
    (1, levels[1].recorded),
    (4, levels[4].recorded),
    (7, levels[4].recorded),
  ])
  for i, level in levels {
    expect tab.is_enabled("Play {level.desktop.name}") == [0, 1, 2, 4, 5].has(i)
  }

  tab.click("Play Cascade")
  expect heading(tab) == "Screen 6 of 12 Cascade"
}

test "a better run on a solved screen takes the place of the one that was saved" {
  tab = open_muted("/#play")

  // This is the recorded run, after one lap of 336 ticks and 11 bounces.
  store_library(tab, runs: [(0, "341w3w3w3w118")])
  tab.click("Screens")
  expect tab.texts(css(".quilt li p"))[0] == "Best 14, par 6" and not tab.is_visible("Assisted")
  tab.click("Play Fresh Install")
  win_first_screen(tab)
  tab.visit("/#screens")
  tab.reload()
  expect tab.texts(css(".quilt li p"))[0] == "Best 3, par 6"
}

fn press_patch(tab: BrowserTab, name: Str) {
  tab.click("Screens")
  tab.click("Play {name}")
}

test "a screen's patch returns to its paused game, with its aim and its way forward" {
  tab = open_muted("/#play")
  tab.click("Start")
  play_until(tab, bounces: 3)
  tab.click("Pause")
  (x, y) = badge_center(tab)
  tab.click("Rewind")
  tab.press("up")
  press_patch(tab, "Fresh Install")
  expect tab.is_visible("Paused") and tab.is_visible("Assisted")
  expect badge_center(tab) == (10.0, 6.0) and bounces(tab) == "3"
  expect gauge(tab) == "Shape 5 of 9, from tall to wide, aiming for shape 4"
  tab.click("Forward")
  expect badge_center(tab) == (x.floor(), y.floor())
}

test "a kept course's patch returns to its game until that's over, and another patch doesn't" {
  tab = keep_slope()
  press_patch(tab, "My Desktop")
  for _ in 0..2 { tab.press("up") }
  play_until(tab, bounces: 1)
  tab.click("Pause")
  paused_at = badge_center(tab)
  press_patch(tab, "My Desktop")
  tab.reload()
  expect tab.is_visible("Paused") and badge_center(tab) == paused_at
  tab.click("Resume")
  wait(5s)
  expect tab.texts(css(".verdict p")) == ["Top right, after 3 bounces."]
  press_patch(tab, "My Desktop")
  expect badge_center(tab) == (80.0, 44.0)
  for button in ["Start", "Pause"] { tab.click(button) }
  press_patch(tab, "Fresh Install")
  expect tab.texts(css("h1")) == ["Fresh Install"] and tab.is_visible("Start")
  expect badge_center(tab) == (70.0, 34.0)
}

// A and B differ only in name. The twin is A with its windows in the other order, which the page
// counts as the course that's kept.
const course_a = "41.up_left-18-16-4.music-40-10-60-30~files-70-40-90-50.w10"
const course_b = "42.up_left-18-16-4.music-40-10-60-30~files-70-40-90-50.w10"
const twin_of_a = "41.up_left-18-16-4.files-70-40-90-50~music-40-10-60-30.w10"

// Each way of coming to a game, with the patch that the game belongs to.
table Origin   | patch: Str? {
  screen       | "Fresh Install"
  kept         | "A"
  link         | "A"
  twin_link    | "A"
  screens_link | none
  trial        | none
}

table Progress | is_under_way: Bool {
  waiting      | false
  running      | true
  aiming       | true
  rewound      | true
  over         | false
  watching     | false
}

fn set_up(tab: BrowserTab, origin: Origin, progress: Progress) {
  match origin {
    :screen => press_patch(tab, "Fresh Install")
    :kept => press_patch(tab, "A")
    :link => tab.visit("/#course-{course_a}")
    :twin_link => tab.visit("/#course-{twin_of_a}")
    :screens_link => tab.visit("/#course-{course_text.write(levels[0].course())}")
    :trial => for button in ["Screens", "Edit a copy of A", "Solve it"] { tab.click(button) }
  }

  match progress {
    :waiting => {}
    :over => if origin is :screen | :screens_link {
      win_first_screen(tab)
    } else {
      tab.press("right")
      wait(2s)
    }
    :watching => if origin != :trial { tab.click("Show me") }
    :running | :aiming | :rewound => {
      tab.click("Start")
      wait(1s)
      if progress == :rewound { tab.click("Rewind") }
      if progress == :aiming {
        for button in ["Pause", "Tall"] { tab.click(button) }
      }
    }
  }

  expect (tab.count(css(".verdict")) == 1) == (progress == :over)
}

test "a patch does just what Play does if its own game is under way, and else opens at its start" {
  set_time_limit(120s)
  origin = each(Origin.all)
  progress = each(Progress.all)
  tab = open_muted("/#screens")
  tab.set_frame_rate(4)
  store_library(tab, runs: [(0, levels[0].recorded)], courses: [course_a, course_b])

  // Its own patch is last, so that no game is left under way for the next to be set up on.
  patches: List<Str> = ["Fresh Install", "Note to Self", "A", "B"]
  for patch in patches.sorted_by(it => it == origin.patch) {
    set_up(tab, origin, progress)
    if progress.is_under_way and patch == origin.patch {
      for link in ["Screens", "Play"] { tab.click(link) }
      by_play = game_shown(tab)
      press_patch(tab, patch)
      expect game_shown(tab) == by_play
    } else {
      press_patch(tab, patch)
      expect tab.texts(css("h1, #bounces, .monitor > p, #go")) == [patch, "0", "Start"]
      expect tab.has_text(css(".eyebrow"), if patch is "A" | "B" { "Custom" } else { "Screen" })
    }
  }
}

test "a saved course whose run doesn't solve it isn't listed" {
  tab = open_muted("/#screens")
  store_library(tab, courses: ["41.up_left-18-16-4..t10", "42.up_left-18-16-4..w10"])
  expect tab.texts(css(".shelf h2")) == ["B"]
}
