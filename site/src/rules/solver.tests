import ./course { Course }
import ./desktop { AppWindow, window }
import ./run_text

fn desktop_with(windows: [AppWindow]) -> Desktop {
  Desktop { name: "Test", start: Badge { x: 22, y: 20, heading: :up_left }, windows }
}

test "a corner that's one notch away takes one tap" {
  run = solve(desktop_with([]), 10) else panic("it's solvable")
  expect run_text.write(run) == "5w9"
}

test "it goes round to another corner when the near one is covered" {
  desktop = desktop_with([window(:notes, 0, 0, 10, 10)])
  run = solve(desktop, 1000) else panic("it's solvable")
  course = Course.solved_by(desktop, run) else panic("the run doesn't solve it")
  expect course.solution.corner != :top_left and course.solution.bounces > 0
}

test "it gives up when every corner is covered" {
  bars = [window(:notes, 0, 0, 96, 8), window(:files, 0, 52, 96, 8)]
  expect solve(desktop_with(bars), 300) is none
}
