// A course as text that fits in a link: its name, its start, its windows and its run, with dots
// between them. The run travels with the desktop, so whoever reads the text checks it again.
import codec
import ./badge { Badge, Column, Heading, Row, Stretch, max_stretch }
import ./course { Course }
import ./desktop { App, AppWindow, Desktop, Frame, Windows, is_fit_name }
import ./geometry { Rect }
import ./run_text

pub fn write(course: Course) -> Text {
  desktop = course.desktop
  start = desktop.start
  [
    codec.hex(desktop.name),
    "{start.heading.name}-{start.x}-{start.y}-{start.stretch + max_stretch}",
    desktop.windows.map(write_window).join("~"),
    run_text.write(course.solution.run),
  ].join(".")
}

fn write_window(window: AppWindow) -> Text {
  frame = window.frame
  "{window.app.name}-{frame.left}-{frame.top}-{frame.right}-{frame.bottom}"
}

// This is none if the text is damaged, or if its run doesn't solve its desktop.
pub fn read(text: Str) -> Course? {
  [name, start, windows, run] = text.split('.').list() else return none
  desktop = Desktop {
    name: try read_name(name),
    start: try read_start(start),
    windows: try read_windows(windows),
  }

  Course.solved_by(desktop, try run_text.read(run))
}

fn read_name(text: Str) -> Text? {
  bytes = try codec.from_hex(text)
  name = try bytes.utf8()
  if not is_fit_name(name) { return none }
  Text(name)
}

fn read_start(text: Str) -> Badge? {
  [heading, x, y, shape] = text.split('-').list() else return none
  Badge {
    x: try Column.of(try x.to_int()),
    y: try Row.of(try y.to_int()),
    heading: try Heading.from_name(heading),
    stretch: try Stretch.of(try shape.to_int() - max_stretch),
  }
}

fn read_windows(text: Str) -> Windows? {
  var windows = List<AppWindow>()
  if not text.is_empty() {
    for part in text.split('~') { windows.push(try read_window(part)) }
  }

  Windows.of(windows)
}

fn read_window(text: Str) -> AppWindow? {
  [app, left, top, right, bottom] = text.split('-').list() else return none
  rect = Rect {
    left: try left.to_int(),
    top: try top.to_int(),
    right: try right.to_int(),
    bottom: try bottom.to_int(),
  }

  AppWindow { app: try App.from_name(app), frame: try Frame.of(rect) }
}
