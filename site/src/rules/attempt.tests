import ./game { max_ticks }
import ./geometry { Point }
import ./run_text

fn first_screen() -> Stage { :level(progress.first_unsolved(progress.bests(BestRuns()))) }

fn played_out(take attempt: Attempt, run: [Push]) -> Attempt {
  for push in run { _ = attempt.tick(push) }
  attempt
}

fn saved_by(attempt: Attempt) -> BestRuns {
  var runs = BestRuns()
  attempt.add_to(edit runs)
  runs
}

test "the player's corner on a screen is saved, but not a tick before it's hit" {
  run = levels[0].course().solution.run
  expect saved_by(played_out(Attempt(first_screen()), run[..run.size - 1])).is_empty()
  expect saved_by(played_out(Attempt(first_screen()), run)).get("Fresh Install")
    == run_text.write(run)
}

test "a screen's very desktop earns nothing as a link or a draft" {
  course = levels[0].course()
  for stage in [Stage.custom(course), :trial(course.desktop)] {
    attempt = played_out(Attempt(stage), course.solution.run)
    expect attempt.solved() == course and saved_by(attempt).is_empty()
  }
}

test "a recorded run goes its own way whatever is pressed, and earns nothing" {
  attempt = played_out(Attempt.watch(first_screen()), List.filled(200, Push.taller))
  expect attempt.game == levels[0].course().solution
  expect attempt.solved() is none and saved_by(attempt).is_empty()
}

fn resting(stage: Stage, ticks: Size) -> Attempt {
  played_out(Attempt(stage), List.filled(ticks, Push.rest))
}

// Left alone, the first screen's badge bounces on ticks 20, 64 and 68.
test "Rewind goes to the latest bounce before the present tick, or else to the start" {
  for (from, to) in [(1, 0), (20, 0), (21, 20), (64, 20), (65, 64), (68, 64), (69, 68)] {
    var attempt = resting(first_screen(), from)
    attempt.rewind()
    expect attempt.game == resting(first_screen(), to).game and attempt.is_assisted
  }
}

test "each Forward takes back one Rewind, and the game stays assisted" {
  var attempt = resting(first_screen(), 70), left = List<Game>()
  while attempt.can_rewind() {
    left.push(attempt.game)
    attempt.rewind()
  }

  expect left.map(game => game.run.size) == [70, 68, 64, 20]
  for game in left.reversed() {
    attempt.forward()
    expect attempt.game == game
  }

  expect attempt.is_assisted and not attempt.can_forward()
}

test "after resuming, Forward knows nothing of the moves that were rewound" {
  var attempt = resting(first_screen(), 70)
  attempt.rewind()
  attempt.rewind()
  attempt.resume()
  expect not attempt.can_forward()
  _ = attempt.tick(:taller)
  new_way = attempt.game
  attempt.rewind()
  attempt.forward()
  expect attempt.game == new_way and not attempt.can_forward()
}

test "Rewind wakes a game, and Forward puts it back to sleep" {
  var attempt = resting(first_screen(), max_ticks)
  attempt.rewind()
  expect attempt.game.flight.badge.center() == Point { x: 6, y: 26 }
  expect attempt.game.run.size == max_ticks - 8 and attempt.game.bounces == 393
  attempt.forward()
  expect attempt.game.is_over()
}

test "there's no going back at the start, after a corner, or in a recorded run" {
  run = levels[0].course().solution.run
  for before in [
    Attempt(first_screen()),
    played_out(Attempt(first_screen()), run),
    played_out(Attempt.watch(first_screen()), run[..30]),
  ] {
    var attempt = copy before
    attempt.rewind()
    attempt.forward()
    expect attempt == before
  }
}

fn aimed(take attempt: Attempt, presses: Str) -> Attempt {
  for push in run_text.read(presses) else panic("they're pushes") { attempt.move_aim(push) }
  attempt
}

test "an aim stays in range, and is asked for a notch on each tick" {
  for (presses, run) in [("tt", "tt4"), ("wwwwwwt", "www3"), ("tw", "6")] {
    attempt = aimed(Attempt(first_screen()), presses)
    expect not attempt.is_assisted
    later = played_out(attempt, List.filled(6, Push.rest))
    expect run_text.write(later.game.run) == run and later.is_assisted == (run != "6")
  }
}

test "a refused notch isn't asked for again, and the rest remain as the aim" {
  // On its next tick the badge reaches the bottom, and has no room to get taller.
  var attempt = aimed(resting(first_screen(), 19), "ttt")
  _ = attempt.tick(:rest)
  expect attempt.game.flight.badge.stretch == 0 and attempt.aim() == -2
  expect played_out(attempt, List.filled(9, Push.rest)).game.flight.badge.stretch == -2
}

test "Rewind and Forward drop the aim, and aiming leaves Forward as it was" {
  var attempt = aimed(resting(first_screen(), 30), "tt")
  attempt.rewind()
  expect attempt.notches == 0
  attempt = aimed(attempt, "w")
  attempt.forward()
  expect attempt.notches == 0 and attempt.game.run.size == 30
}
