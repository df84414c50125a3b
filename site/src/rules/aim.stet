// An aim is kept as the notches that the badge has still to ask for. They're positive toward wide,
// and negative toward tall.
import ./badge { Push, max_stretch }

pub type Notches = Int where -2 * max_stretch <= it <= 2 * max_stretch

// What the badge asks for once this many ticks have gone by, if nothing is pressed.
pub fn push_after(notches: Notches, ticks: Size) -> Push {
  claim (result == :wider) == (ticks < notches)
  claim (result == :taller) == (ticks < -notches)

  if ticks >= notches.abs() { :rest } else if notches > 0 { :wider } else { :taller }
}
