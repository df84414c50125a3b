import ./run_text

fn first_screen() -> Stage { :level(progress.first_unsolved(progress.bests(BestRuns()))) }

fn played_out(take attempt: Attempt, run: [Push]) -> Attempt {
  for push in run { _ = attempt.tick(push) }
  attempt
}

fn saved_by(attempt: Attempt) -> BestRuns {
  var runs = BestRuns()
  attempt.add_to(edit runs)
  runs
}

test "the player's corner on a screen is saved, but not a tick before it's hit" {
  run = levels[0].course().solution.run
  expect saved_by(played_out(Attempt(first_screen()), run[..run.size - 1])).is_empty()
  expect saved_by(played_out(Attempt(first_screen()), run)).get("Fresh Install")
    == run_text.write(run)
}

test "a screen's very desktop earns nothing as a link or a draft" {
  course = levels[0].course()
  for stage in [Stage.custom(course), :trial(course.desktop)] {
    attempt = played_out(Attempt(stage), course.solution.run)
    expect attempt.solved() == course and saved_by(attempt).is_empty()
  }
}

test "a recorded run goes its own way whatever is pressed, and earns nothing" {
  attempt = played_out(Attempt.watch(first_screen()), List.filled(200, Push.taller))
  expect attempt.game == levels[0].course().solution
  expect attempt.solved() is none and saved_by(attempt).is_empty()
}
