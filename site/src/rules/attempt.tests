import ./game { max_ticks, replay }
import ./geometry { Point }
import ./helpers { played_out }
import ./run_text

fn first_screen() -> Stage { :level(progress.first_unsolved(progress.bests(BestRuns()))) }

fn saved_by(attempt: Attempt) -> BestRuns {
  var runs = BestRuns()
  attempt.add_to(edit runs)
  runs
}

test "the player's corner on a screen is saved, but not a tick before it's hit" {
  run = levels[0].course().solution.run
  expect saved_by(played_out(Attempt(first_screen()), run[..run.size - 1])).is_empty()
  expect saved_by(played_out(Attempt(first_screen()), run)).get("Fresh Install")
    == run_text.write(run)
}

test "a screen's very desktop earns nothing as a link or a draft" {
  course = levels[0].course()
  for stage in [Stage.custom(course), :trial(course.desktop)] {
    attempt = played_out(Attempt(stage), course.solution.run)
    expect attempt.solved() == course and saved_by(attempt).is_empty()
  }
}

test "a recorded run goes its own way whatever is pressed, and earns nothing" {
  attempt = played_out(Attempt.watch(first_screen()), List.filled(200, Push.taller))
  expect attempt.game == levels[0].course().solution
  expect attempt.solved() is none and saved_by(attempt).is_empty()
}

fn resting(stage: Stage, ticks: Size) -> Attempt {
  played_out(Attempt(stage), List.filled(ticks, Push.rest))
}

// Left alone, the first screen's badge bounces on ticks 20, 64 and 68.
test "Rewind goes to the latest bounce before the present tick, or else to the start" {
  for (from, to) in [(1, 0), (20, 0), (21, 20), (64, 20), (65, 64), (68, 64), (69, 68)] {
    var attempt = resting(first_screen(), from)
    attempt.rewind()
    expect attempt.game == resting(first_screen(), to).game and attempt.is_assisted
  }
}

test "each Forward takes back one Rewind, and the game stays assisted" {
  var attempt = resting(first_screen(), 70), left = List<Game>()
  while attempt.can_rewind() {
    left.push(attempt.game)
    attempt.rewind()
  }

  expect left.map(game => game.run.size) == [70, 68, 64, 20]
  for game in left.reversed() {
    attempt.forward()
    expect attempt.game == game
  }

  expect attempt.is_assisted and not attempt.can_forward()
}

test "after resuming, Forward knows nothing of the moves that were rewound" {
  var attempt = resting(first_screen(), 70)
  attempt.rewind()
  attempt.rewind()
  attempt.resume()
  expect not attempt.can_forward()
  _ = attempt.tick(:taller)
  new_way = attempt.game
  attempt.rewind()
  attempt.forward()
  expect attempt.game == new_way and not attempt.can_forward()
}

test "Rewind wakes a game, and Forward puts it back to sleep" {
  var attempt = resting(first_screen(), max_ticks)
  attempt.rewind()
  expect attempt.game.flight.badge.center() == Point { x: 6, y: 26 }
  expect attempt.game.run.size == max_ticks - 8 and attempt.game.bounces == 393
  attempt.forward()
  expect attempt.game.is_over()
}

test "there's no going back at the start, after a corner, or in a recorded run" {
  run = levels[0].course().solution.run
  for before in [
    Attempt(first_screen()),
    played_out(Attempt(first_screen()), run),
    played_out(Attempt.watch(first_screen()), run[..30]),
  ] {
    var attempt = copy before
    attempt.rewind()
    attempt.forward()
    expect attempt == before
  }
}

fn aimed(take attempt: Attempt, presses: Str) -> Attempt {
  for push in run_text.read(presses) else panic("they're pushes") { attempt.move_aim(push) }
  attempt
}

test "an aim stays in range, and is asked for a notch on each tick" {
  for (presses, run) in [("tt", "tt4"), ("wwwwwwt", "www3"), ("tw", "6")] {
    attempt = aimed(Attempt(first_screen()), presses)
    expect not attempt.is_assisted
    later = played_out(attempt, List.filled(6, Push.rest))
    expect run_text.write(later.game.run) == run and later.is_assisted == (run != "6")
  }
}

test "a refused notch isn't asked for again, and the rest remain as the aim" {
  // On its next tick the badge reaches the bottom, and has no room to get taller.
  var attempt = aimed(resting(first_screen(), 19), "ttt")
  _ = attempt.tick(:rest)
  expect attempt.game.flight.badge.stretch == 0 and attempt.aim() == -2
  expect played_out(attempt, List.filled(9, Push.rest)).game.flight.badge.stretch == -2
}

test "Rewind and Forward drop the aim, and aiming leaves Forward as it was" {
  var attempt = aimed(resting(first_screen(), 30), "tt")
  attempt.rewind()
  expect attempt.notches == 0
  attempt = aimed(attempt, "w")
  attempt.forward()
  expect attempt.notches == 0 and attempt.game.run.size == 30
}

type Ticks = Int where 0 <= it <= 40
type Step = fly(Ticks, Push) | aim(Push) | rewind | forward

// README.md's rules for rewinding and aiming, done plainly. It keeps only moves, and plays them
// again for every question.
data Model {
  moves: List<Push> = [],
  waiting: List<Push> = [],
  rewound: List<List<Push>> = [],
  is_assisted: Bool = false,
}

fn game_after(moves: [Push]) -> Game { replay(levels[3].desktop, moves) else panic("it starts") }

fn Model.aim(self) -> Int {
  game_after(@moves).flight.badge.stretch + @waiting.sum(push => push.change)
}

fn Model.take_step(edit self, step: Step) {
  if game_after(@moves).is_won() { return }
  match step {
    :fly(ticks, push) => {
      @is_assisted = @is_assisted or not @waiting.is_empty()
      @rewound = []
      for _ in 0..ticks {
        @moves.push(if @waiting.is_empty() { push } else { @waiting.remove(0) })
      }

      @moves = game_after(@moves).run
      if game_after(@moves).is_won() { @waiting = [] }
    }
    :aim(push) => {
      gap = (@aim() + push.change).clamp(-4, 4) - game_after(@moves).flight.badge.stretch
      @waiting = List.filled(gap.abs(), if gap > 0 { Push.wider } else { Push.taller })
    }
    :rewind => {
      if @moves.is_empty() { return }
      @rewound.push(@moves)
      _ = @moves.pop()
      bounces = game_after(@moves).bounces
      while not @moves.is_empty() and game_after(@moves[..@moves.size - 1]).bounces == bounces {
        _ = @moves.pop()
      }

      @waiting = []
      @is_assisted = true
    }
    :forward => {
      @moves = @rewound.pop() else return
      @waiting = []
    }
  }
}

test "any flying, rewinding and aiming among pop-ups agrees with a plain model" (
  steps: List<Step>,
) {
  var attempt = Attempt(:trial(levels[3].desktop)), model = Model {}
  for step in steps {
    match step {
      :fly(ticks, push) => {
        attempt.resume()
        for _ in 0..ticks { _ = attempt.tick(push) }
      }
      :aim(push) => attempt.move_aim(push)
      :rewind => attempt.rewind()
      :forward => attempt.forward()
    }

    model.take_step(step)
    expect attempt.game == game_after(model.moves) and attempt.aim() == model.aim()
    expect attempt.is_assisted == model.is_assisted
    expect attempt.can_forward() == not model.rewound.is_empty()
  }
}
