// Makes up desktops at random. Many are unsolvable or dull, and those are thrown away.
import random { Rng }
import ./badge { Badge, Heading }
import ./course { Course }
import ./desktop { App, AppWindow, Desktop, is_clear, window }
import ./geometry { Corner, screen_height, screen_width }
import ./solver

const fewest_bounces = 4
const most_bounces = 14

// This keeps one attempt short enough that the page doesn't seem to freeze.
const max_routes = 500

const moods = [
  "Sleepy", "Frantic", "Borrowed", "Overdue", "Haunted", "Rainy", "Unsaved", "Cheerful",
]

const occasions = [
  "Tuesday", "Deadline", "Lunch Break", "Homework", "Inbox", "Night Shift", "Audit",
]

// This is none if the seed's desktop isn't worth keeping, so try seeds until one is.
pub fn invent(seed: Int) -> Course? {
  var rng = random.new(seed)
  desktop = random_desktop(edit rng)
  course = try Course.solved_by(desktop, try solver.solve(desktop, max_routes))
  if fewest_bounces <= course.solution.bounces <= most_bounces { course } else { none }
}

// Three corners are covered, and a few more windows stand clear of those and of the badge.
fn random_desktop(edit rng: Rng) -> Desktop {
  start = Badge {
    x: 2 * (8 + rng.below(33)),
    y: 2 * (13 + rng.below(5)),
    heading: Heading.all[rng.below(4)],
  }

  var windows = List<AppWindow>()
  for corner in rng.sample(Corner.all, 3) {
    cover = random_window(edit rng)
    windows.push(AppWindow { ..cover, frame: corner.tuck(cover.frame) })
  }

  for _ in 0..12 {
    extra = random_window(edit rng)
    if windows.size < 7
        and is_clear(extra.frame, windows)
        and not extra.frame.overlaps(start.sweep()) {
      windows.push(extra)
    }
  }

  Desktop {
    name: "{moods[rng.below(moods.size)]} {occasions[rng.below(occasions.size)]}",
    start,
    windows,
  }
}

fn random_window(edit rng: Rng) -> AppWindow {
  (width, height) = (14 + rng.below(15), 10 + rng.below(9))
  app = App.all[rng.below(App.all.size)]
  window(app, rng.below(screen_width - width), rng.below(screen_height - height), width, height)
}
