import ./badge { Push }
import ./catalog { levels }
import ./game { replay }

test "at every tick of every recorded run, the guide shows what happens if the keys are let go" {
  course = levels[each(0..levels.size)].course()
  for ticks in 0..course.solution.run.size {
    var game = replay(course.desktop, course.solution.run[..ticks]) else panic("it starts")
    (shown, turns_before) = (forecast(game.flight), game.turns.size)
    while game.turns.size < turns_before + 3 and not game.is_over() { _ = game.tick(Push.rest) }
    expect shown.landings.map(badge => badge.center()) == game.turns[turns_before..]
    expect shown.ends_in_corner == game.is_won()
  }
}
