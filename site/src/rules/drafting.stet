// The changes that the editor makes to a desktop. A draft may be unsolvable, which is why it isn't
// a course yet.
import ./badge { Badge, Heading }
import ./course { Course }
import ./desktop {
  App, AppWindow, Desktop, is_clear, is_fit_name, is_open, max_windows, min_window_side, window,
}
import ./geometry { Corner, Point, Rect, screen_height, screen_width }

// A window's place in the list changes when an earlier one is closed, but its id doesn't.
pub data DraftWindow { key id: Int, window: AppWindow }
pub type Piece = badge | window(id: Int)

// A desktop as the editor holds it.
pub type Draft {
  pub name: Text,
  pub readonly start: Badge,
  pub readonly windows: List<DraftWindow>,
  next_id: Int,
  // How many times another desktop has taken the place of the whole draft.
  replacements: Int,
}
  claim @windows.size <= max_windows
  // No two windows share an id, and a new window gets none of theirs.
  claim every i in 0..@windows.size {
    every j in 0..i { @windows[j].id < @windows[i].id }
  }
  claim every it in @windows { it.id < @next_id }

// A diagonal step keeps x + y even or odd, and the corners are all even. So the badge starts on
// even lines, or it could never reach one.
pub const badge_spacing = 2

pub fn first_draft() -> Desktop {
  Desktop {
    name: "My Desktop",
    start: Badge { x: 16, y: 36, heading: :down_right },
    windows: [window(:notes, 0, 0, 26, 16), window(:paint, 42, 22, 26, 18)],
  }
}

// Whether nothing of the player's would be lost with this draft, since it's untouched or is kept,
// and so is any remembered run that solves it.
pub fn is_spare(draft: Desktop, remembered: Course?, kept: [Course]) -> Bool {
  claim if result
      and remembered is some(solved)
      and solved.desktop.equals_ignoring_name_and_order(draft) {
    any course in kept {
      course.desktop.equals_ignoring_name_and_order(solved.desktop)
        and course.solution.run == solved.solution.run
    }
  }

  if remembered is some(solved)
      and solved.desktop.equals_ignoring_name_and_order(draft)
      and not kept.any(course => course.equals_ignoring_name_and_order(solved)) {
    return false
  }

  draft == first_draft() or kept.any(course => course.desktop == draft)
}

pub fn Draft.new(desktop: Desktop) -> Draft {
  Draft {
    name: desktop.name,
    start: desktop.start,
    windows: with_ids(desktop.windows, 0),
    next_id: desktop.windows.size,
    replacements: 0,
  }
}

fn with_ids(windows: [AppWindow], first_id: Int) -> List<DraftWindow> {
  List.filled_by(windows.size, i => DraftWindow { id: first_id + i, window: windows[i] })
}

pub fn Draft.desktop(self) -> Desktop {
  Desktop { name: @name, start: @start, windows: @windows.map(it => it.window) }
}

pub fn Draft.index_of(self, id: Int) -> Int? { @windows.find_where(it => it.id == id) }

// What's left of a selection once the draft has become this one.
pub fn Draft.still_there(self, piece: Piece) -> Piece? {
  // A selection never passes to another piece, and is lost only with its window.
  claim result is none or result == piece
  claim (result is none) == (piece is :window(id) and not any it in @windows { it.id == id })

  if piece is :window(id) and @index_of(id) is none { none } else { piece }
}

// None of the other desktop's windows is taken for one that was here.
pub fn Draft.replace_with(edit self, other: Desktop) {
  claim every it in @windows {
    every was in old @windows { it.id != was.id }
  }

  self = Draft {
    name: other.name,
    start: other.start,
    windows: with_ids(other.windows, @next_id),
    next_id: @next_id + other.windows.size,
    replacements: @replacements + 1,
  }
}

// For Undo and Redo. A draft keeps the name that was last typed for it, so the name changes only on
// going past a replacement.
pub fn Draft.carry_name_from(edit self, left: Draft) {
  if @replacements == left.replacements { @name = left.name }
}

// Each window has the id that it had, and no other piece has changed.
spec fn changes_only(piece: Piece, before: Draft, after: Draft) -> Bool {
  (piece == :badge or after.start == before.start)
    and after.windows.size == before.windows.size
    and every i, was in before.windows {
      after.windows[i].id == was.id and (piece == :window(was.id) or after.windows[i] == was)
    }
}

// The piece stops at the screen's edge.
pub fn Draft.move(edit self, piece: Piece, dx: Int, dy: Int) {
  claim changes_only(piece, old self, self)

  match piece {
    :window(id) => {
      index = @index_of(id) else panic("the window is in the draft")
      frame = @windows[index].window.frame
      (across, down) = within_screen(frame, dx, dy)
      @windows[index].window.frame = frame.shifted(across, down)
    }
    :badge => {
      (across, down) = within_screen(@start.outline(), dx, dy)
      @start.x += across - across % badge_spacing
      @start.y += down - down % badge_spacing
    }
  }
}

fn within_screen(rect: Rect, dx: Int, dy: Int) -> (Int, Int) {
  (
    dx.clamp(-rect.left, screen_width - rect.right),
    dy.clamp(-rect.top, screen_height - rect.bottom),
  )
}

// Moves a window's bottom right corner.
pub fn Draft.resize(edit self, id: Int, dx: Int, dy: Int) {
  claim changes_only(:window(id), old self, self)

  index = @index_of(id) else panic("the window is in the draft")
  frame = @windows[index].window.frame
  @windows[index].window.frame = Rect {
    ..frame,
    right: (frame.right + dx).clamp(frame.left + min_window_side, screen_width),
    bottom: (frame.bottom + dy).clamp(frame.top + min_window_side, screen_height),
  }
}

// Gives the new window, or none if the desktop is full.
pub fn Draft.add(edit self, app: App) -> Piece? {
  claim @windows[..old @windows.size] == old @windows

  if @windows.size == max_windows { return none }
  id = @next_id
  @windows.push(DraftWindow { id, window: new_window(@desktop(), app) })
  @next_id += 1
  :window(id)
}

const new_width = 20
const new_height = 12

// The top left corners that are tried for a new window, row by row from the top.
const new_places: List<Point> = [6, 24, 42].flat_map(y => [4, 26, 48, 70].map(x => Point { x, y }))

const middle_place = Point {
  x: (screen_width - new_width) / 2,
  y: (screen_height - new_height) / 2,
}

fn new_window_at(place: Point, app: App) -> AppWindow {
  window(app, place.x, place.y, new_width, new_height)
}

// It goes in the first place that's free of the windows and the badge, or else in the middle.
fn new_window(draft: Desktop, app: App) -> AppWindow {
  free_place = new_places.first_where(place => {
    frame = new_window_at(place, app).frame
    is_clear(frame, draft.windows) and not frame.overlaps(draft.start.sweep())
  })

  new_window_at(free_place else middle_place, app)
}

pub fn Draft.close(edit self, id: Int) {
  claim every it: DraftWindow { @windows.has(it) == ((old @windows).has(it) and it.id != id) }

  if @index_of(id) is some(index) { _ = @windows.remove(index) }
}

pub fn Draft.turn_badge(edit self) {
  @start.heading = Heading.all[(Int(@start.heading) + 1) % Heading.all.size]
}

pub table Problem | advice: Str {
  unnamed         | "Give the course a short name."
  no_room         | "The badge has no room to set off. Move it, turn it, or move what's in its way."
  no_corner       | "Every corner is covered. Leave one open, or cover it only with a pop-up."
}

// What plainly stops a draft from being played. Only a run can show that nothing else does.
pub fn problem(draft: Desktop) -> Problem? {
  claim if result is none { is_clear(draft.start.sweep(), draft.windows) }

  // Only a course with such a name can be read back once it's kept.
  claim if result is none { is_fit_name(draft.name) }

  if not is_clear(draft.start.sweep(), draft.windows) { return :no_room }
  if not Corner.all.any(corner => is_open(corner, draft.windows)) { return :no_corner }
  if not is_fit_name(draft.name) { return :unnamed }
  none
}
