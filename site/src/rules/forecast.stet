// Where the badge will go if nothing is pressed. This flies a copy by the real rules, so the guide
// that's drawn from it can't disagree with them.
import ./aim { Notches }
import ./attempt { Attempt }
import ./badge { Badge }
import ./flight { Flight }
import ./laws { touches_two_walls }

part proofs/forecast

const contacts_shown = 3

// `landings` has the badge at each of its next contacts, and `end` has it once `ticks` have gone
// by. That's at the last of them, unless the game goes to sleep first.
pub data Forecast { landings: List<Badge>, ends_in_corner: Bool, ticks: Size, end: Badge }

pub fn forecast(flight: Flight, notches: Notches, ticks_left: Size) -> Forecast {
  claim never panics
  claim terminates

  // It has three landings, unless a corner or sleep comes first.
  claim result.landings.size <= 3 and result.ticks <= ticks_left
  claim result.ends_in_corner or result.landings.size == 3 or result.ticks == ticks_left

  // The line is gold exactly when it ends in a corner, and passes through none on the way.
  claim if result.ends_in_corner { result.landings.last() == result.end }
  claim every i, landing in result.landings {
    touches_two_walls(landing.outline())
      == (result.ends_in_corner and i == result.landings.size - 1)
  }

  // Its landings are all the turns that the badge takes with those notches.
  claim result.landings == landings_within(flight, notches, result.ticks)
  claim result.end == coasted(flight, notches, result.ticks).badge
  claim result.ends_in_corner == corners_at(flight, notches, result.ticks)
  claim every tick in 0..result.ticks { not corners_at(flight, notches, tick) }

  var ahead = copy flight, landings = List<Badge>(), ticks = 0, ends_in_corner = false
  while landings.size < contacts_shown and ticks < ticks_left and not ends_in_corner {
    invariant 0 <= ticks <= ticks_left and ahead == coasted(flight, notches, ticks)
    invariant landings == landings_within(flight, notches, ticks)
    invariant ends_in_corner == corners_at(flight, notches, ticks)
    invariant every tick in 0..ticks { not corners_at(flight, notches, tick) }

    contact = ahead.tick(aim.push_after(notches, ticks))
    ticks += 1
    if contact != :nothing { landings.push(ahead.badge) }
    ends_in_corner = contact is :corner(_)
  }

  Forecast { landings, ends_in_corner, ticks, end: ahead.badge }
}

// If the player resumes and presses nothing, the badge lands exactly where the guide showed, in the
// shapes that it showed, and hits a corner there exactly when it was gold.
pub proof fn lands_as_shown(paused: Attempt) {
  require not paused.is_watching() and not paused.game.is_over()

  // A tick never panics or hangs, so this only supposes that memory doesn't run out.
  require every tick in 0..paused.game.ticks_left() {
    left_alone(paused, tick).after(:rest) returns _
  }

  spec shown = forecast(paused.game.flight, paused.notches, paused.game.ticks_left())
  spec later = left_alone(paused, shown.ticks)
  claim shown.landings == landings_left_alone(paused, shown.ticks)
  claim later.game.flight.badge == shown.end and later.game.is_won() == shown.ends_in_corner
  claim shown.landings.size == 3 or later.game.is_over()

  game_coasts(paused, shown.ticks)
}

// The game after this many ticks on which nothing is pressed.
pub spec fn left_alone(paused: Attempt, ticks: Size) -> Attempt {
  if ticks == 0 { paused } else { left_alone(paused, ticks - 1).after(:rest) }
}

// The badge on each of those ticks that adds a turn to the game's path.
pub spec fn landings_left_alone(paused: Attempt, ticks: Size) -> [Badge] {
  if ticks == 0 { return [] }
  (before, now) = (left_alone(paused, ticks - 1).game, left_alone(paused, ticks).game)
  landings_left_alone(paused, ticks - 1)
    + if now.turns == before.turns { [] } else { [now.flight.badge] }
}
