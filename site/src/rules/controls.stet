// Turns keys and fingers into one push for each tick. A tap is exactly one notch, however brief it
// is, and a key that's held goes on repeating.
import ./badge { Push }

const ticks_before_repeat = 4
const ticks_between_repeats = 2

// `source` names the key or the finger, so that letting go of one doesn't release another.
data Hold { source: Text, push: Push }

pub type Controls { holds: List<Hold> = [], taps: List<Push> = [], ticks_held: Int = 0 }

pub fn Controls.new() -> Controls { Controls {} }

pub fn Controls.press(edit self, source: Str, push: Push) {
  // The keyboard's own repeats add nothing.
  claim @taps
    == if (old @holds).any(hold => hold.source == source) { old @taps } else { old @taps + [push] }
  claim every hold in @holds { (old @holds).has(hold) or hold == Hold { source, push } }

  if @holds.any(hold => hold.source == source) { return }

  @holds.push(Hold { source, push })
  @taps.push(push)
  @ticks_held = 0
}

pub fn Controls.release(edit self, source: Str) {
  claim @taps == old @taps
  claim @holds == (old @holds).filter(hold => hold.source != source)

  @holds.retain(hold => hold.source != source)
}

// If several keys are down, the latest one wins.
pub fn Controls.held(self) -> Push { @holds.last()?.push else :rest }

pub fn Controls.next_push(edit self) -> Push {
  // Each tap is played once and in order, and nothing is asked for that isn't tapped or held.
  claim if not (old @taps).is_empty() { [result] + @taps == old @taps }
  claim if (old @taps).is_empty() {
    @taps.is_empty() and (result == :rest or any hold in @holds { hold.push == result })
  }

  claim @holds == old @holds

  waited = @ticks_held - ticks_before_repeat
  @ticks_held += 1
  if not @taps.is_empty() { return @taps.remove(0) }
  if waited >= 0 and waited % ticks_between_repeats == 0 { @held() } else { :rest }
}
