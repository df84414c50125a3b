import ./attempt { Attempt }
import ./badge { Push }
import ./catalog { levels }
import ./game { replay }

test "at every tick of every recorded run, the guide shows what happens if the keys are let go" {
  course = levels[each(0..levels.size)].course()
  for ticks in 0..course.solution.run.size {
    var game = replay(course.desktop, course.solution.run[..ticks]) else panic("it starts")
    (shown, turns_before) = (forecast(game.flight, 0, game.ticks_left()), game.turns.size)
    while game.turns.size < turns_before + 3 and not game.is_over() { _ = game.tick(Push.rest) }
    expect shown.landings.map(badge => badge.center()) == game.turns[turns_before..]
    expect shown.ends_in_corner == game.is_won()
  }
}

test "wherever a recorded run is paused, the guide shows what happens with each aim" {
  course = levels[each(0..levels.size)].course()
  var paused = Attempt(:custom(course))
  for tick, push in course.solution.run {
    // Every aim on every tick would be slow, so they take turns.
    var attempt = copy paused
    while attempt.aim() != tick % 9 - 4 {
      attempt.move_aim(if attempt.aim() < tick % 9 - 4 { :wider } else { :taller })
    }

    shown = forecast(attempt.game.flight, attempt.notches, attempt.game.ticks_left())
    var landings = List<Badge>()
    while landings.size < 3 and not attempt.game.is_over() {
      if attempt.tick(:rest) != :nothing { landings.push(attempt.game.flight.badge) }
    }

    expect shown.landings == landings and shown.ends_in_corner == attempt.game.is_won()
    _ = paused.tick(push)
  }
}

test "the guide stops where the game will go to sleep, even a tick short of a corner" {
  flight = Flight.start(levels[0].desktop) else panic("it starts")

  // One notch taller, it bounces on tick 19, and hits a corner on tick 65.
  for (ticks_left, landings, end) in [
    (18, 0, (52, 52)), (19, 1, (51, 53)), (64, 1, (6, 8)), (65, 2, (5, 7)),
  ] {
    shown = forecast(flight, -1, ticks_left)
    expect shown.landings.size == landings and (Int(shown.end.x), Int(shown.end.y)) == end
    expect shown.ends_in_corner == (ticks_left == 65)
  }
}
