import ./badge { Push }
import ./game { max_ticks, replay }

// This replays every recorded run, and panics if one misses its corner.
expect levels.map(level => level.course().par()) == [6, 9, 8, 11, 14, 15, 15, 14, 21, 24, 18, 54]

// Progress is saved under a screen's name.
expect Set.of(levels.map(level => level.desktop.name)).size == levels.size

test "no screen solves itself if it's left alone" {
  desktop = levels[each(0..levels.size)].desktop
  game = replay(desktop, List.filled(max_ticks, Push.rest)) else panic("it starts")
  expect not game.is_won()
}

test "the first screen is solved by doing just what its hint says" {
  expect replay(levels[0].desktop, List.filled(140, Push.wider))?.corner == :bottom_right
}
