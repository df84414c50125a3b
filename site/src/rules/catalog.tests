import ./badge { Push }
import ./game { max_ticks, replay }

expect levels.map(level => level.course.par()) == [6, 9, 8, 11, 14, 15, 15, 14, 21, 24, 18, 54]

// Progress is saved under a screen's name.
expect Set.of(levels.map(level => level.course.desktop.name)).size == levels.size

test "no screen solves itself if it's left alone" {
  desktop = levels[each(0..levels.size)].course.desktop
  game = replay(desktop, List.filled(max_ticks, Push.rest)) else panic("it starts")
  expect not game.is_won()
}

test "the first screen is solved by doing just what its hint says" {
  expect Course.solved_by(levels[0].course.desktop, List.filled(140, Push.wider)) is not none
}
