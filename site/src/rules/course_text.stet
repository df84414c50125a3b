// A course as text that fits in a link: its name, its start, its windows and its run, with dots
// between them. The run travels with the desktop, so whoever reads the text checks it again.
import codec
import ./badge { Badge, Column, Heading, Row, Stretch, max_stretch }
import ./course { Course }
import ./desktop { App, AppWindow, Desktop, Frame, Windows, is_fit_name }
import ./geometry { Rect }
import ./run_text

part proofs/course_text

// A course that's kept or shared is saved only as this text, so it has to read back.
pub proof fn reads_back(course: Course) {
  require is_fit_name(course.desktop.name)
  claim read(write(course)) == course

  start_reads_back(course.desktop.start)
  windows_read_back(course.desktop.windows)
  codec.hex_digits_match_bytes(course.desktop.name)
  run_text.reads_back(course.solution.run)
}

pub fn write(course: Course) -> Text {
  desktop = course.desktop
  [
    codec.hex(desktop.name),
    write_start(desktop.start),
    write_windows(desktop.windows),
    run_text.write(course.solution.run),
  ].join(".")
}

fn write_start(start: Badge) -> Text {
  "{start.heading.name}-{start.x}-{start.y}-{start.stretch + max_stretch}"
}

fn write_windows(windows: Windows) -> Text { windows.map(write_window).join("~") }

fn write_window(window: AppWindow) -> Text {
  frame = window.frame
  "{window.app.name}-{frame.left}-{frame.top}-{frame.right}-{frame.bottom}"
}

// This is none if the text is damaged, or if its run doesn't solve its desktop.
pub fn read(text: Str) -> Course? {
  [name, start, windows, run] = text.split('.').list() else return none
  desktop = Desktop {
    name: try read_name(name),
    start: try read_start(start),
    windows: try read_windows(windows),
  }

  Course.solved_by(desktop, try run_text.read(run))
}

fn read_name(text: Str) -> Text? {
  bytes = try codec.from_hex(text)
  name = try bytes.utf8()
  if not is_fit_name(name) { return none }
  Text(name)
}

fn read_start(text: Str) -> Badge? {
  [heading, x, y, shape] = text.split('-').list() else return none
  Badge {
    x: try Column.of(try x.to_int()),
    y: try Row.of(try y.to_int()),
    heading: try Heading.from_name(heading),
    stretch: try Stretch.of(try shape.to_int() - max_stretch),
  }
}

// Whether the text is these windows, each as it's written, with "~" between them.
spec fn lists(text: [u8], windows: [AppWindow]) -> Bool {
  if text.is_empty() { return windows.is_empty() }
  parts = text.parts('~')
  parts.size == windows.size and every i, window in windows { parts[i] == write_window(window) }
}

fn read_windows(text: Str) -> Windows? {
  claim every written: Windows {
    if lists(text, written) { result == written }
  }

  var windows = List<AppWindow>()
  if not text.is_empty() {
    for part in text.split('~') {
      invariant windows.size <= text.bytes.parts('~').size
        and _rest.remaining() == text.bytes.parts('~')[windows.size..]
      invariant every written: Windows {
        if lists(text, written) { windows == written[..windows.size] }
      }

      windows.push(try read_window(part))
    }
  }

  Windows.of(windows)
}

fn read_window(text: Str) -> AppWindow? {
  claim every written: AppWindow {
    if text == write_window(written) { result == written }
  }

  [app, left, top, right, bottom] = text.split('-').list() else return none
  rect = Rect {
    left: try left.to_int(),
    top: try top.to_int(),
    right: try right.to_int(),
    bottom: try bottom.to_int(),
  }

  AppWindow { app: try App.from_name(app), frame: try Frame.of(rect) }
}
