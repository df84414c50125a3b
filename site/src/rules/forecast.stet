// Where the badge will go if nothing is pressed. This flies a copy by the real rules, so the guide
// that's drawn from it can't disagree with them.
import ./aim { Notches }
import ./badge { Badge }
import ./flight { Flight }
import ./laws { touches_two_walls }

const contacts_shown = 3

// `landings` has the badge at each of its next contacts, and `end` has it once `ticks` have gone
// by. That's at the last of them, unless the game goes to sleep first.
pub data Forecast { landings: List<Badge>, ends_in_corner: Bool, ticks: Size, end: Badge }

pub fn forecast(flight: Flight, notches: Notches, ticks_left: Size) -> Forecast {
  // It has three landings, unless a corner or sleep comes first.
  claim result.landings.size <= 3 and result.ticks <= ticks_left
  claim result.ends_in_corner or result.landings.size == 3 or result.ticks == ticks_left

  // The line is gold exactly when it ends in a corner, and passes through none on the way.
  claim if result.ends_in_corner { result.landings.last() == result.end }
  claim every i, landing in result.landings {
    touches_two_walls(landing.outline())
      == (result.ends_in_corner and i == result.landings.size - 1)
  }

  var ahead = copy flight, landings = List<Badge>(), ticks = 0, ends_in_corner = false
  while landings.size < contacts_shown and ticks < ticks_left and not ends_in_corner {
    contact = ahead.tick(aim.push_after(notches, ticks))
    ticks += 1
    if contact != :nothing { landings.push(ahead.badge) }
    ends_in_corner = contact is :corner(_)
  }

  Forecast { landings, ends_in_corner, ticks, end: ahead.badge }
}
