import ./badge { Push }
import ./catalog { levels }
import ./game { max_ticks }
import ./helpers { played_out }
import ./progress { BestRuns }

// The player's bests, once they've solved this many screens.
fn bests_after(solved: Size) -> List<Finish?> {
  progress.bests(Map.of(levels[..solved], level => (level.desktop.name, level.recorded)))
}

fn screen(index: LevelIndex) -> Stage {
  :level(progress.unlocked(bests_after(index), index) else panic("it's open"))
}

// Saves the game as text, and reads it back.
fn reloaded(attempt: Attempt, solved: Size = 12) -> Attempt? {
  text = json.encode(try of(attempt, Pacer()))
  (try json.try_decode<SavedGame>(text)).attempt(bests_after(solved))
}

test "a game comes back on each screen, course and trial, and its corner has the whole path" {
  index = each(0..levels.size)
  course = levels[index].course()
  run = course.solution.run
  for stage in [screen(index), :custom(course), :trial(course.desktop)] {
    for ticks in [0, run.size / 2, run.size - 1] {
      left = played_out(Attempt(stage), run[..ticks])
      back = reloaded(left, solved: index) else panic("it comes back")
      expect back.stage == stage and back.game == left.game and not back.is_assisted
      expect played_out(back, run[ticks..]).solved() == course
    }
  }
}

test "any game comes back assisted exactly if it was, with no aim and no way forward" (
  run: List<Push>,
  rewinds: Bool,
  aim: Push,
  resumes: Bool,
) {
  var left = played_out(Attempt(screen(3)), run)
  if rewinds { left.rewind() }
  left.move_aim(aim)
  if resumes { left.resume() }
  if left.game.is_over() { return }
  back = reloaded(left) else panic("it comes back")
  expect back.game == left.game and back.is_assisted == left.is_assisted
  expect back.aim() == back.game.flight.badge.stretch and not back.can_forward()
}

test "a recorded run isn't saved, and nor is a game that's won or asleep" {
  run = levels[0].course().solution.run
  expect of(played_out(Attempt.watch(screen(0)), run[..30]), Pacer()) is none
  expect of(played_out(Attempt(screen(0)), run), Pacer()) is none
  drowsy = played_out(Attempt(screen(0)), List.filled(max_ticks - 1, Push.rest))
  expect reloaded(drowsy)?.game.ticks_left() == 1
  expect of(drowsy.after(:rest), Pacer()) is none
}

test "a saved game doesn't open a screen, or name one that isn't there" {
  expect reloaded(Attempt(screen(4)), solved: 3) is none
  expect reloaded(Attempt(screen(4)), solved: 4) is not none
  saved = of(Attempt(screen(0)), Pacer()) else panic("it's saved")
  expect SavedGame { ..saved, stage: :level(each(-1, 12)) }.attempt(bests_after(12)) is none
}

test "moves that can't be read, or that end the game, aren't come back to" {
  saved = of(Attempt(screen(0)), Pacer()) else panic("it's saved")
  run = each("5x", "-1", "12000", "12001", levels[0].recorded, "{levels[0].recorded}w")
  expect SavedGame { ..saved, run }.attempt(bests_after(0)) is none
}
