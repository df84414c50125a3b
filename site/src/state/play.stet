// The game that's on the screen, and the loop that drives it.
import ../rules/attempt { Attempt }
import ../rules/badge { Push }
import ../rules/controls { Controls }
import ../rules/course { Course }
import ../rules/inventor
import ../rules/pacer { Pacer }
import ../rules/spark { sparks_of }
import ../rules/stage { Stage }
import ./library
import ./place
import ./reloading
import ./sound
import ./sparks

pub type Phase = ready | running | paused | over

pub var attempt = reloading.opening.attempt

pub live stage = @attempt.stage
pub live game = @attempt.game
pub live is_watching = @attempt.is_watching()
pub live is_assisted = @attempt.is_assisted
pub live can_rewind = @attempt.can_rewind()
pub live can_forward = @attempt.can_forward()
pub live notches = @attempt.notches
pub live aim = @attempt.aim()
pub live solved = @attempt.solved()
pub live next_stage = @attempt.next_stage()
pub live course = @stage.course()
pub var phase = reloading.opening.phase
pub var controls = Controls()
pub var pacer = reloading.opening.pacer

pub live is_under_way = @phase is :running | :paused and not @is_watching and not @game.is_over()

pub fn open(to_play: Stage) {
  begin(Attempt(to_play))
  show()
}

// The patch of the game that's under way leads back to it.
pub fn open_patch(patch: Stage) {
  if @is_under_way and @stage.has_same_patch_ignoring_order(patch) { show() } else { open(patch) }
}

fn show() {
  reloading.mark(@stage)
  place.go(:play)
}

// A link needs no bookmark, since its course is in the address.
pub fn open_linked(linked: Course) {
  if @stage.is_exactly(linked) { return }
  begin(Attempt(:custom(linked)))
  reloading.unmark()
}

// Each attempt gets a frame of its own, so that the page keeps drawing.
pub action open_surprise() {
  skip if running

  asked_from = (place.current, @stage)
  loop {
    _ = await Window.next_frame()
    if (place.current, @stage) != asked_from { return }
    if inventor.invent(Random.below(1_000_000_000)) is some(found) { return open(:custom(found)) }
  }
}

pub fn restart() { begin(Attempt(@stage)) }

fn begin(fresh: Attempt) {
  @attempt = fresh
  stand_still(:ready)
}

// The badge has been put somewhere, so nothing from where it was carries on.
fn stand_still(waiting: Phase) {
  @phase = waiting
  sparks.clear()
  @controls = Controls()
  @pacer = Pacer()
}

pub fn watch() {
  begin(Attempt.watch(@stage))
  resume()
}

pub fn resume() {
  sound.wake()
  if @phase == :over { return }
  @attempt.resume()
  @phase = :running
}

pub fn pause() {
  if @phase == :running { @phase = :paused }
  @controls = Controls()
}

pub fn toggle() {
  if @phase == :running { pause() } else { resume() }
}

pub fn rewind() {
  if not @can_rewind { return }
  @attempt.rewind()
  stand_still(:paused)
}

pub fn forward() {
  if not @can_forward { return }
  @attempt.forward()
  stand_still(if @game.is_over() { :over } else { :paused })
}

// Stretching also sets the badge off at the start, so there's no separate key to learn.
pub fn press(source: Str, push: Push) {
  if @phase == :over or @is_watching { return }
  if @phase == :paused { return @attempt.move_aim(push) }
  @controls.press(source, push)
  resume()
}

pub fn release(source: Str) { @controls.release(source) }

pub fn tap(push: Push) {
  press("tap", push)
  release("tap")
}

task fly {
  run while @phase == :running

  var last_frame = await Window.next_frame()
  while not @game.is_over() {
    now = await Window.next_frame()
    for _ in 0..@pacer.advance(now - last_frame) { tick() }
    last_frame = now
  }

  finish()
}

fn tick() {
  claim Attempt.tick.calls.size == 1

  windows = @game.flight.windows

  // Presses wait in the controls until the aim's notches have been asked for.
  match @attempt.tick(if @attempt.notches == 0 { @controls.next_push() } else { :rest }) {
    :nothing => {}
    :bounce => for spark in sparks_of(@game, windows) { sparks.show(spark) }
    :corner(_) => sound.fanfare()
  }
}

fn finish() {
  library.record(@attempt)
  @phase = :over
  @controls = Controls()
  @pacer = Pacer()
}

task pause_on_leaving {
  restart on place.current

  if place.current != :play { pause() }
}

// A key that's let go in another window is never reported, and nobody is watching the badge.
task pause_when_away {
  loop {
    await Window.wait_for(["blur"])
    pause()
  }
}
