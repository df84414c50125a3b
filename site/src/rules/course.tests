import ./badge { Badge }
import ./desktop { window }
import ./game { max_ticks }
import ./geometry { Point }
import ./run_text

// Left alone, a square badge here misses the top left corner by two steps.
const near_miss = Desktop {
  name: "Near miss",
  start: Badge { x: 18, y: 16, heading: :up_left },
  windows: [],
}

fn course_from(desktop: Desktop, run: Str) -> Course? {
  Course.solved_by(desktop, run_text.read(run) else panic("that isn't a run"))
}

test "a desktop becomes a course only with a run that reaches a corner" {
  expect course_from(near_miss, "w10")?.solution.corner == :top_left
  for run in ["", "11", "w9", "t10"] { expect course_from(near_miss, run) is none }
}

test "a run that solves one desktop doesn't vouch for another" {
  covered = Desktop { ..near_miss, windows: [window(:notes, 0, 0, 8, 8)] }
  expect course_from(covered, "w10") is none
}

test "a course's run ends at its corner" {
  expect course_from(near_miss, "w10ttt50") is none
  course = course_from(near_miss, "w10") else panic("it's solved")
  expect run_text.write(course.solution.run) == "w10"
  expect course.solution.turns == [Point { x: 18, y: 16 }, Point { x: 7, y: 5 }]
}

test "par earns three stars unless it's assisted, twice par earns two, and any corner earns one" {
  course = course_from(near_miss, "w10") else panic("it's solved")
  expect course.par() == 2
  for (is_assisted, stars) in [(false, [3, 3, 2, 2, 1, 1]), (true, [2, 2, 2, 2, 1, 1])] {
    expect [0, 2, 3, 4, 5, 500].map(bounces => Int(course.stars_for(bounces, is_assisted))) == stars
  }
}

test "a game that finds no corner is over after ten minutes" {
  game = replay(near_miss, List.filled(max_ticks + 5, Push.rest)) else panic("it starts")
  expect game.is_over() and not game.is_won() and game.run.size == 12_000
}

test "the path accounts for every tick, and its own run replays it" (run: List<Push>) {
  desktop = Desktop { ..near_miss, windows: [window(:pop_up, 30, 10, 12, 30)] }
  game = replay(desktop, run.flat_map(push => List.filled(3, push))) else panic("it starts")
  path = game.turns + [game.flight.badge.center()]
  var steps = 0
  for i in 1..path.size {
    expect (path[i].x - path[i - 1].x).abs() == (path[i].y - path[i - 1].y).abs()
    steps += (path[i].x - path[i - 1].x).abs()
  }

  expect steps == game.run.size
  expect replay(desktop, game.run) == game
}
