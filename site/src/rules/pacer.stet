// Turns the time between frames into whole ticks, so that the badge has the same speed on every
// display.
import json { Json }
import ./game { ticks_per_second }

// After a stall the game carries on from where it was, and doesn't leap ahead unseen.
const longest_frame_ms = 250.0

pub type Pacer {
  // How much of the next tick has gone by, from 0 to 1.
  pub readonly progress: F64,
}
  // The badge is drawn this far along its next step, and only one step is kept clear.
  claim 0.0 <= @progress <= 1.0

pub Pacer is Json

pub fn Pacer.new() -> Pacer { Pacer { progress: 0.0 } }

// Returns how many ticks are due.
pub fn Pacer.advance(edit self, frame_ms: F64) -> Int {
  // A tick is due every 50 ms, and no time is gained or lost, to within rounding.
  claim if 0.0 <= frame_ms <= 250.0 {
    ((F64(result) + @progress - old @progress) * 50.0 - frame_ms).abs() <= 1e-9
  }

  total = @progress + frame_ms.clamp(0.0, longest_frame_ms) * F64(ticks_per_second) / 1000.0
  @progress = total - total.floor()
  ticks = total.floor().to_int() else panic("a frame's time is a number")

  // The numbers are small, so each rounding is too.
  prove 0.0 <= total <= 7.0
  prove 0.0 <= total.floor() <= 7.0
  prove 0 <= ticks <= 7
  prove F64(ticks) == total.floor()
  prove (F64(ticks) + @progress - total).abs() <= 1e-13
  prove if 0.0 <= frame_ms <= 250.0 { (total - old @progress - frame_ms / 50.0).abs() <= 1e-13 }
  ticks
}

test "ten seconds are 200 ticks at any frame rate" {
  rate = each(10, 30, 60, 144)
  var pacer = Pacer(), ticks = 0
  for _ in 0..10 * rate { ticks += pacer.advance(1000.0 / F64(rate)) }
  expect ticks + pacer.advance(1.0) == 200
}

test "a long stall counts as a quarter of a second" {
  var pacer = Pacer()
  expect pacer.advance(60_000.0) == 5
}
