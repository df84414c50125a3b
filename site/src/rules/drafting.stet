// The changes that the editor makes to a desktop. A draft may be unsolvable, which is why it isn't
// a course yet.
import ./badge { Badge, Heading }
import ./course { Course }
import ./desktop {
  App, Desktop, is_clear, is_fit_name, is_open, max_windows, min_window_side, window,
}
import ./geometry { Corner, Rect, screen_height, screen_width }

pub type Piece = badge | window(Int)

// A diagonal step keeps x + y even or odd, and the corners are all even. So the badge starts on
// even lines, or it could never reach one.
pub const badge_spacing = 2

pub fn first_draft() -> Desktop {
  Desktop {
    name: "My Desktop",
    start: Badge { x: 16, y: 36, heading: :down_right },
    windows: [window(:notes, 0, 0, 26, 16), window(:paint, 42, 22, 26, 18)],
  }
}

// Whether nothing of the player's would be lost with this draft, since it's untouched or is kept,
// and so is any remembered run that solves it.
pub fn is_spare(draft: Desktop, remembered: Course?, kept: [Course]) -> Bool {
  claim if result and remembered is some(solved) and solved.desktop.is_same_as(draft) {
    any course in kept {
      course.desktop.is_same_as(solved.desktop) and course.solution.run == solved.solution.run
    }
  }

  if remembered is some(solved)
      and solved.desktop.is_same_as(draft)
      and not kept.any(course => course.is_same_as(solved)) {
    return false
  }

  draft == first_draft() or kept.any(course => course.desktop == draft)
}

// Where a piece is, once the windows' ids have gone from `before` to `after`.
pub fn follow(piece: Piece, before: [Int], after: [Int]) -> Piece? {
  require piece is not :window(index) or 0 <= index < before.size

  // A selection never passes to another piece, and is lost only with its window.
  claim match (piece, result) {
    (:badge, now) => now == :badge
    (:window(was), some(:window(now))) => after.get(now) == before[was]
    (:window(was), now) => now is none and not after.has(before[was])
  }

  :window(was) = piece else return :badge
  :window(try after.find(before[was]))
}

// The piece stops at the screen's edge.
pub fn move(edit draft: Desktop, piece: Piece, dx: Int, dy: Int) {
  match piece {
    :window(index) => {
      frame = draft.windows[index].frame
      (across, down) = within_screen(frame, dx, dy)
      draft.windows[index].frame = frame.shifted(across, down)
    }
    :badge => {
      (across, down) = within_screen(draft.start.outline(), dx, dy)
      draft.start.x += across - across % badge_spacing
      draft.start.y += down - down % badge_spacing
    }
  }
}

fn within_screen(rect: Rect, dx: Int, dy: Int) -> (Int, Int) {
  (
    dx.clamp(-rect.left, screen_width - rect.right),
    dy.clamp(-rect.top, screen_height - rect.bottom),
  )
}

// Moves a window's bottom right corner.
pub fn resize(edit draft: Desktop, index: Int, dx: Int, dy: Int) {
  frame = draft.windows[index].frame
  draft.windows[index].frame = Rect {
    ..frame,
    right: (frame.right + dx).clamp(frame.left + min_window_side, screen_width),
    bottom: (frame.bottom + dy).clamp(frame.top + min_window_side, screen_height),
  }
}

// The window goes in the first free place, or in the middle if there's none.
pub fn add(edit draft: Desktop, app: App) {
  if draft.windows.size == max_windows { return }

  var added = window(app, 38, 24, 20, 12)
  for place in reverse 0..12 {
    other = window(app, 4 + place % 4 * 22, 6 + place / 4 * 18, 20, 12)
    if is_clear(other.frame, draft.windows) and not other.frame.overlaps(draft.start.sweep()) {
      added = other
    }
  }

  draft.windows.push(added)
}

pub fn turn_badge(edit draft: Desktop) {
  draft.start.heading = Heading.all[(Int(draft.start.heading) + 1) % Heading.all.size]
}

pub table Problem | advice: Str {
  unnamed         | "Give the course a short name."
  no_room         | "The badge has no room to set off. Move it, turn it, or move what's in its way."
  no_corner       | "Every corner is covered. Leave one open, or cover it only with a pop-up."
}

// What plainly stops a draft from being played. Only a run can show that nothing else does.
pub fn problem(draft: Desktop) -> Problem? {
  claim if result is none { is_clear(draft.start.sweep(), draft.windows) }

  // Only a course with such a name can be read back once it's kept.
  claim if result is none { is_fit_name(draft.name) }

  if not is_clear(draft.start.sweep(), draft.windows) { return :no_room }
  if not Corner.all.any(corner => is_open(corner, draft.windows)) { return :no_corner }
  if not is_fit_name(draft.name) { return :unnamed }
  none
}
