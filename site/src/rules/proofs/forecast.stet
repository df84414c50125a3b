part of forecast

// The flight after this many ticks that ask only for the aim's notches.
spec fn coasted(flight: Flight, notches: Notches, ticks: Size) -> Flight {
  if ticks == 0 { return flight }
  coasted(flight, notches, ticks - 1).after(aim.push_after(notches, ticks - 1))
}

spec fn landings_within(flight: Flight, notches: Notches, ticks: Size) -> [Badge] {
  if ticks == 0 { return [] }
  (before, now) = (coasted(flight, notches, ticks - 1).badge, coasted(flight, notches, ticks).badge)
  landings_within(flight, notches, ticks - 1)
    + if now.heading == before.heading { [] } else { [now] }
}

spec fn corners_at(flight: Flight, notches: Notches, tick: Size) -> Bool {
  tick > 0 and touches_two_walls(coasted(flight, notches, tick).badge.outline())
}

// By induction on the ticks. Until it's over, a game that's left alone flies as the guide's copy
// does.
proof fn game_coasts(paused: Attempt, ticks: Size) {
  require not paused.is_watching()
    and not paused.game.is_over()
    and ticks <= paused.game.ticks_left()
  require every tick in 0..ticks { not corners_at(paused.game.flight, paused.notches, tick) }
  require every tick in 0..ticks { left_alone(paused, tick).after(:rest) returns _ }

  spec later = left_alone(paused, ticks)
  claim not later.is_watching() and later.game.run.size == paused.game.run.size + ticks
  claim later.game.flight == coasted(paused.game.flight, paused.notches, ticks)
  claim later.game.is_won() == corners_at(paused.game.flight, paused.notches, ticks)
  claim later.game.is_over()
    or later.notches
      == if paused.notches > 0 {
        max(paused.notches - ticks, 0)
      } else {
        min(paused.notches + ticks, 0)
      }

  claim landings_left_alone(paused, ticks)
    == landings_within(paused.game.flight, paused.notches, ticks)

  if ticks > 0 { game_coasts(paused, ticks - 1) }
}
