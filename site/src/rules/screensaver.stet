// The badge on the first page, which fidgets by itself round the window that holds the title.
import random { Rng }
import ./badge { Badge, Push }
import ./desktop { Desktop, window }
import ./game { Game }

pub const title_window = window(:notes, 25, 18, 46, 24)

// It has been running for a while when the page opens, so that there's a weave to see.
const head_start_ticks = 1500

pub type Screensaver { pub readonly game: Game, rng: Rng }

pub fn Screensaver.new() -> Screensaver {
  var screensaver = Screensaver { game: first_game(), rng: random.new(12) }
  for _ in 0..head_start_ticks { screensaver.tick() }
  screensaver
}

fn first_game() -> Game {
  Game.start(Desktop {
    name: "Welcome",
    start: Badge { x: 12, y: 30, heading: :up_right },
    windows: [title_window],
  }) else panic("the badge starts in the open")
}

pub fn Screensaver.tick(edit self) {
  if @game.is_over() { @game = first_game() }
  _ = @game.tick(if @rng.chance(0.15) { Push.all[@rng.below(Push.all.size)] } else { :rest })
}

test "it opens on a weave, and has minutes to go before it starts over" {
  var screensaver = Screensaver()
  expect screensaver.game.bounces > 80
  for _ in 0..2400 { screensaver.tick() }
  expect screensaver.game.run.size == head_start_ticks + 2400
}
