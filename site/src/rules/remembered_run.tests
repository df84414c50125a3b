import ./badge { Badge }
import ./catalog { levels }
import ./desktop { window }
import ./drafting
import ./helpers { played_out }
import ./progress { BestRuns }
import ./stage { Stage }

const slope = Desktop {
  ..drafting.first_draft(),
  start: Badge { x: 80, y: 44, heading: :down_right },
}

// Plays the run, and then rests until the game is over.
fn played(stage: Stage, text: Str) -> Attempt {
  var attempt = played_out(Attempt(stage), run_text.read(text) else panic("it's a run"))
  while not attempt.game.is_over() { _ = attempt.tick(:rest) }
  attempt
}

fn saved_after(attempts: [Attempt]) -> SavedRun? {
  var saved: SavedRun? = none
  for attempt in attempts { record(edit saved, attempt) }
  saved
}

test "on one desktop, whatever its name, only fewer bounces replace the run" {
  slow = played(:trial(slope), "tt")
  tied = played(:trial(Desktop { ..slope, name: "Other" }), "1tt")
  quick = played(:trial(slope), "")
  expect [slow, tied, quick].map(it => it.game.bounces) == [3, 3, 0]
  expect read(saved_after([slow, tied])) == slow.solved()
  expect read(saved_after([slow, quick, tied])) == quick.solved()
}

test "a worse run on another desktop replaces it" {
  other = played(:trial(Desktop { ..slope, windows: [slope.windows[1]] }), "tt")
  expect other.game.bounces == 3
  expect read(saved_after([played(:trial(slope), ""), other])) == other.solved()
}

test "a corner on a screen or a course leaves it alone, as does a trial that goes to sleep" {
  first = levels[0]
  trial = played(:trial(slope), "tt")
  for (stage, run) in [
    (Stage.level(progress.first_unsolved(progress.bests(BestRuns()))), first.recorded),
    (Stage.custom(first.course()), first.recorded),
    (:trial(first.desktop), ""),
  ] {
    expect read(saved_after([trial, played(stage, run)])) == trial.solved()
  }
}

test "a saved run that misses isn't remembered" {
  expect read(SavedRun { desktop: slope, run: "10" }) is not none
  expect read(SavedRun { desktop: slope, run: "9" }) is none
}

test "a draft is solved under any name and with its windows in any order, but not once it's changed" {
  solved = played(:trial(slope), "").solved()
  [notes, paint] = slope.windows else panic("the slope has two windows")
  for same in [Desktop { ..slope, name: "" }, Desktop { ..slope, windows: [paint, notes] }] {
    expect course_for(same, solved)?.desktop == same
  }

  // The run would solve each of these too.
  for changed in [
    Desktop { ..slope, windows: [notes] },
    Desktop { ..slope, windows: [notes, paint, paint] },
    Desktop { ..slope, windows: [notes, window(:music, 42, 22, 26, 18)] },
    Desktop { ..slope, windows: [notes, window(:paint, 41, 22, 26, 18)] },
  ] {
    expect course_for(changed, solved) is none
  }
}
