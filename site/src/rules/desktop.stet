// A desktop is a screen with windows on it, and a place for the badge to start from.
import json { Json }
import ./badge { Badge, max_stretch }
import ./geometry { Corner, Rect, screen_height, screen_width }

// What a window shows. All of them are walls, but a pop-up closes when the badge bumps into it.
pub table App | title: Str {
  notes       | "Notes"
  files       | "Files"
  paint       | "Paint"
  terminal    | "Terminal"
  charts      | "Charts"
  music       | "Music"
  pop_up      | "Pop-up"
}

pub const max_windows = 16
pub const min_window_side = 8
pub const max_name_length = 30

pub type Frame = Rect
  where it.is_on_screen()
    and it.left <= it.right - min_window_side
    and it.top <= it.bottom - min_window_side

pub data AppWindow { app: App, frame: Frame }
pub type Windows = List<AppWindow> where it.size <= max_windows
pub data Desktop { name: Text, start: Badge, windows: Windows }
pub Desktop is Json

// The order, here and in the like names on Course and Stage, is that of the windows.
pub fn Desktop.equals_ignoring_name_and_order(self, other: Desktop) -> Bool {
  claim result == (@start == other.start and is_permutation(@windows, other.windows))

  @start == other.start
    and (@windows + other.windows).all(
      window => @windows.count(it => it == window) == other.windows.count(it => it == window)
    )
}

pub fn is_fit_name(name: Str) -> Bool {
  not name.is_blank() and name.char_count() <= max_name_length
}

pub fn window(app: App, left: Int, top: Int, width: Int, height: Int) -> AppWindow {
  AppWindow { app, frame: Rect { left, top, right: left + width, bottom: top + height } }
}

// Whether a rectangle is inside the screen and outside every window.
pub fn is_clear(rect: Rect, windows: [AppWindow]) -> Bool {
  claim result
    == (rect.is_on_screen() and not any window in windows { rect.overlaps(window.frame) })

  rect.is_on_screen() and windows.all(window => not window.frame.overlaps(rect))
}

// Whether the badge fits into a corner in any shape, once the pop-ups are out of the way.
pub fn is_open(corner: Corner, windows: [AppWindow]) -> Bool {
  // A corner that the badge could be in always glows, and is never called covered by the editor.
  claim result == any badge: Badge { is_in(corner, badge, windows) }

  walls = windows.filter(window => window.app != :pop_up)
  for stretch in -max_stretch..=max_stretch {
    outline = Badge { x: 0, y: 0, heading: :down_right, stretch }.outline()
    tucked = corner.tuck(outline)
    spec there = Badge {
      x: tucked.left - outline.left,
      y: tucked.top - outline.top,
      heading: :down_right,
      stretch,
    }

    prove is_clear(tucked, walls) == is_in(corner, there, windows)
    if is_clear(tucked, walls) { return true }
  }

  false
}

// Whether the badge is right in this corner, with nothing but pop-ups under it.
pub spec fn is_in(corner: Corner, badge: Badge, windows: [AppWindow]) -> Bool {
  outline = badge.outline()
  (if corner is :top_left | :bottom_left {
    outline.left == 0
  } else {
    outline.right == screen_width
  })
    and (if corner is :top_left | :top_right {
      outline.top == 0
    } else {
      outline.bottom == screen_height
    })
    and every window in windows { window.app == :pop_up or not window.frame.overlaps(outline) }
}

test "a corner is open if just one shape fits, or if only a pop-up covers it" {
  expect is_open(:top_right, [window(:notes, 60, 4, 36, 20)])
  expect not is_open(:top_right, [window(:notes, 60, 3, 36, 20)])
  expect is_open(:bottom_left, [window(:pop_up, 0, 40, 20, 20)])
  expect not is_open(:bottom_left, [window(:files, 0, 40, 20, 20)])
}
