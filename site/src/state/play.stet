// The game that's on the screen, and the loop that drives it.
import ../rules/badge { Push }
import ../rules/controls { Controls }
import ../rules/course { Course }
import ../rules/desktop { Desktop }
import ../rules/game { Game }
import ../rules/inventor
import ../rules/pacer { Pacer }
import ../rules/progress
import ../rules/sparks { sparks_of }
import ../rules/stage { Stage }
import ./effects
import ./library
import ./place
import ./sound

pub type Phase = ready | running | paused | over

pub var stage = Stage.level(progress.first_unsolved(library.bests))
pub var game = new_game(@stage.desktop())
pub live course = @stage.course()
pub var phase = Phase.ready
pub var controls = Controls()
pub var pacer = Pacer()

// The recorded run, while that's playing in place of the player.
var demo: List<Push>? = none
pub live is_watching = @demo is not none

// The player's own solution, once they've hit a corner. One that they only watched doesn't count.
pub live solved = if @game.is_won() and not @is_watching {
  Course.solved_by(@stage.desktop(), @game.run)
} else {
  none
}

fn new_game(desktop: Desktop) -> Game {
  Game.start(desktop) else panic("only a desktop with room for the badge is played")
}

pub fn load(to_play: Stage) {
  @stage = to_play
  restart()
}

pub fn open(to_play: Stage) {
  load(to_play)
  place.go(:play)
}

// Each attempt gets a frame of its own, so that the page keeps drawing.
pub action open_surprise() {
  skip if running

  asked_from = (place.current, @stage)
  loop {
    _ = await Window.next_frame()
    if (place.current, @stage) != asked_from { return }
    if inventor.invent(Random.below(1_000_000_000)) is some(found) { return open(:custom(found)) }
  }
}

pub fn restart() {
  @game = new_game(@stage.desktop())
  @phase = :ready
  @demo = none
  effects.clear()
  @controls = Controls()
  @pacer = Pacer()
}

pub fn watch() {
  restart()
  @demo = @course?.solution.run
  resume()
}

pub fn resume() {
  sound.wake()
  if @phase != :over { @phase = :running }
}

pub fn pause() {
  if @phase == :running { @phase = :paused }
  @controls = Controls()
}

pub fn toggle() {
  if @phase == :running { pause() } else { resume() }
}

// Stretching also sets the badge off, so there's no separate key to learn.
pub fn press(source: Str, push: Push) {
  if @phase == :over or @is_watching { return }
  @controls.press(source, push)
  resume()
}

pub fn release(source: Str) { @controls.release(source) }

pub fn tap(push: Push) {
  press("tap", push)
  release("tap")
}

task fly {
  run while @phase == :running

  var last_frame = await Window.next_frame()
  while not @game.is_over() {
    now = await Window.next_frame()
    for _ in 0..@pacer.advance(now - last_frame) { tick() }
    last_frame = now
  }

  finish()
}

fn tick() {
  if @game.is_over() { return }
  push = if @demo is some(run) { run[@game.run.size] } else { @controls.next_push() }
  windows = @game.flight.windows
  match @game.tick(push) {
    :nothing => {}
    :bounce => for spark in sparks_of(@game, windows) { effects.show(spark) }
    :corner(_) => sound.fanfare()
  }
}

fn finish() {
  if @stage is :level(_) and @solved is some(solved) { library.record(solved) }
  @phase = :over
  @controls = Controls()
  @pacer = Pacer()
}

task pause_on_leaving {
  restart on place.current

  if place.current != :play { pause() }
}

// A key that's let go in another window is never reported, and nobody is watching the badge.
task pause_when_away {
  loop {
    await Window.wait_for(["blur"])
    pause()
  }
}
