// A game together with what it's a game of, and whose it is. They're kept in one value, so that a
// corner can't be put down to another stage, or to a player who only watched.
import ./aim { Notches }
import ./badge { Push, Stretch }
import ./catalog { levels }
import ./course { Course, solves }
import ./flight { Contact }
import ./game { Game, replay }
import ./progress { BestRuns, Finish, has_best_as_good_as, has_opened, is_no_worse, stars_on }
import ./stage { Stage }

pub type Attempt {
  pub readonly stage: Stage,
  pub readonly game: Game,
  // The recorded run, if that's playing in place of the player.
  demo: List<Push>?,
  pub readonly is_assisted: Bool = false,
  // The notches between the badge's shape and the aim.
  pub readonly notches: Notches = 0,
  // The tick that each Rewind left, for as long as Forward can take it back.
  rewinds: List<Int> = [],
  // The game as it was before the first of those Rewinds.
  furthest: Game,
}
  claim @game.desktop == @stage.desktop() and @furthest.desktop == @stage.desktop()
  claim if @demo is some(run) { solves(@game.desktop, run) and @game.run.is_prefix_of(run) }
  // Nobody takes over a recorded run partway, or carries a game to another stage.
  claim every method { @stage == old @stage and @demo == old @demo }
  // Forward leads only to where the player has been in this game, and never to a corner.
  claim every tick in @rewinds { 0 <= tick <= @furthest.run.size }
  claim if not @rewinds.is_empty() {
    @is_assisted and @game.run.is_prefix_of(@furthest.run) and not @furthest.is_won()
  }
  claim if @is_assisted { @demo is none }
  // The aim is a shape that the badge can have, and only a player who can still resume has one.
  claim -4 <= @game.flight.badge.stretch + @notches <= 4
  claim if @demo is not none or @game.is_over() { @notches == 0 }
  // Only a new game is unassisted again.
  claim every method {
    if old @is_assisted { @is_assisted }
  }

pub fn Attempt.new(stage: Stage) -> Attempt {
  claim result.stage == stage and result.game.run.is_empty() and not result.is_watching()
  claim not result.is_assisted and not result.can_forward() and result.notches == 0

  game = new_game(stage)
  Attempt { stage, game, demo: none, furthest: game }
}

// A draft has no recorded run, so it's left to the player.
pub fn Attempt.watch(stage: Stage) -> Attempt {
  claim result.stage == stage and result.game.run.is_empty()
  claim result.is_watching() == (stage is not :trial(_))

  game = new_game(stage)
  Attempt { stage, game, demo: stage.course()?.solution.run, furthest: game }
}

// The player's game after these moves, unless they end it. This is internal, so that the page can
// only come by one through a saved game.
internal fn Attempt.partway(stage: Stage, run: [Push], is_assisted: Bool) -> Attempt? {
  claim (result is not none) == (replay(stage.desktop(), run) is some(game) and not game.is_over())
  claim if result is some(back) {
    back.stage == stage
      and back.game.run == run
      and replay(stage.desktop(), run) == back.game
      and back.is_assisted == is_assisted
      and back.notches == 0
      and not back.can_forward()
      and not back.is_watching()
  }

  game = try replay(stage.desktop(), run)
  if game.is_over() { return none }
  Attempt { stage, game, demo: none, is_assisted, furthest: game }
}

fn new_game(stage: Stage) -> Game {
  Game.start(stage.desktop()) else panic("only a desktop with room for the badge is played")
}

pub fn Attempt.is_watching(self) -> Bool { @demo is not none }

// `push` is what the player asks for, which a recorded run ignores. So does a badge that has
// notches waiting.
pub fn Attempt.tick(edit self, push: Push) -> Contact {
  claim never panics
  claim if old @game.is_over() {
    @game == old @game
  } else {
    @game.run.size == old @game.run.size + 1
  }

  // The aim's notches are asked for first, one on each tick, and each only once.
  claim if not old @game.is_over() and not @is_watching() {
    @game.run
      == old @game.run
        + [if old @notches > 0 { :wider } else if old @notches < 0 { :taller } else { push }]
  }

  claim if not @game.is_over() {
    @notches == if old @notches > 0 { old @notches - 1 } else { min(old @notches + 1, 0) }
  }

  claim @is_assisted == (old @is_assisted or old @notches != 0)
  claim old @game.is_over() or not @can_forward()
  claim if @is_watching() and @game.is_over() { @game.is_won() }

  if @game.is_over() { return :nothing }

  // Playing a tick is resuming, whether or not the caller said so. It leaves nothing to go forward
  // to, and makes the game assisted if there's an aim.
  @resume()
  notch = aim.push_after(@notches, 0)
  asked = if @demo is some(run) {
    run[@game.run.size]
  } else if notch != :rest {
    notch
  } else {
    push
  }

  contact = @game.tick(asked)
  @notches = if @game.is_over() { 0 } else { @notches - notch.change }
  contact
}

// The attempt one tick later. This is how claims elsewhere name a tick.
pub fn Attempt.after(self, push: Push) -> Attempt {
  claim never panics
  claim terminates

  var next = copy self
  _ = next.tick(push)
  next
}

pub fn Attempt.aim(self) -> Stretch { @game.flight.badge.stretch + @notches }

pub fn Attempt.move_aim(edit self, push: Push) {
  // The aim moves by one notch within the usual range, and nothing else changes.
  claim identical(self, Attempt { ..old self, notches: @notches })
  claim if not @is_watching() and not @game.is_over() {
    @aim() == (old @aim() + push.change).clamp(-4, 4)
  }

  if @is_watching() or @game.is_over() or Stretch.of(@aim() + push.change) is none { return }
  @notches += push.change
}

pub fn Attempt.resume(edit self) {
  claim @game == old @game and @notches == old @notches and not @can_forward()
  claim @is_assisted == (old @is_assisted or @aim() != @game.flight.badge.stretch)

  @rewinds.clear()
  if @notches != 0 { @is_assisted = true }
}

pub fn Attempt.can_rewind(self) -> Bool {
  not @is_watching() and not @game.is_won() and not @game.run.is_empty()
}

pub fn Attempt.can_forward(self) -> Bool { not @rewinds.is_empty() }

pub fn Attempt.rewind(edit self) {
  claim if old @is_watching() or old @game.is_won() or old @game.run.is_empty() {
    identical(self, old self)
  } else {
    @game == (old @game).as_of((old @game).previous_bounce())
      and @is_assisted
      and @can_forward()
      and @notches == 0
      and not @game.is_over()
  }

  claim if old @can_rewind() { @runs_ahead() == old @runs_ahead() + [old @game.run] }

  if not @can_rewind() { return }
  if @rewinds.is_empty() { @furthest = @game }
  @rewinds.push(@game.run.size)
  @game = @game.as_of(@game.previous_bounce())
  @notches = 0
  @is_assisted = true
}

pub fn Attempt.forward(edit self) {
  claim if not old @can_forward() or old @is_watching() or old @game.is_won() {
    identical(self, old self)
  }

  // It takes back the latest Rewind, and leaves the others to be taken back in turn.
  claim if old @can_forward() {
    @runs_ahead() + [@game.run] == old @runs_ahead() and @notches == 0
  }

  claim @game.is_won() == old @game.is_won()

  @game = @furthest.as_of(@rewinds.pop() else return)
  @notches = 0
}

// The run of each game that Forward can bring back. It takes the last one first.
pub spec fn Attempt.runs_ahead(self) -> [[Push]] { @rewinds.map(tick => @furthest.run[..tick]) }

// The player's own solution, once they've hit a corner. One that they only watched doesn't count.
pub fn Attempt.solved(self) -> Course? {
  claim (result is not none) == (@game.is_won() and not @is_watching())
  claim if result is some(course) {
    course.desktop == @stage.desktop() and course.solution.run == @game.run
  }

  if @game.is_won() and not @is_watching() {
    Course.solved_by(@game.desktop, @game.run)
  } else {
    none
  }
}

// Whether the player has hit the corner of one of the twelve screens.
pub fn Attempt.earns_progress(self) -> Bool {
  @stage is :level(_) and @game.is_won() and not @is_watching()
}

// Where the player's corner leads, unless this is the last screen.
pub fn Attempt.next_stage(self) -> Stage? {
  claim if @stage is :level(level)
      and level.index + 1 < levels.size
      and @game.is_won()
      and not @is_watching() {
    result is some(:level(next)) and next.index == level.index + 1
  } else {
    result is none
  }

  :level(level) = @stage else return none
  :level(try level.next(try @solved()))
}

// Saves the player's run, if it has earned that. `progress.record` is internal, so the page can't
// call it for a course from anywhere else.
pub fn Attempt.add_to(self, edit runs: BestRuns) {
  // The player's corner on a screen opens the next. Nothing else opens one, and nothing shuts one.
  claim if @stage is :level(level) and @game.is_won() and not @is_watching() {
    every i in 0..levels.size {
      has_opened(i, runs) == (has_opened(i, old runs) or i == level.index or i == level.index + 1)
    }
  } else {
    identical(runs, old runs)
  }

  // The corner is never thrown away, even on a screen that was solved already, or on the last.
  claim if @stage is :level(level) and @game.is_won() and not @is_watching() {
    @solved() is some(course)
      and has_best_as_good_as(
        Finish { course, is_assisted: @is_assisted },
        levels[level.index],
        runs,
      )
  }

  // No best run is ever lost, or replaced by a worse one.
  claim every i in 0..levels.size { is_no_worse(levels[i], old runs, runs) }

  // No game lowers a screen's stars, and an assisted one never brings them up to three.
  claim every i in 0..levels.size {
    (before, now) = (stars_on(levels[i], old runs), stars_on(levels[i], runs))
    now >= before and not (@is_assisted and before < 3 and now == 3)
  }

  if @stage is :level(level) and @solved() is some(course) {
    progress.record(edit runs, levels[level.index], Finish { course, is_assisted: @is_assisted })
  }
}
