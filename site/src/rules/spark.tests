import ./badge { Badge, Push }
import ./desktop { Desktop, window }
import ./game { replay }

// The sparks, other than the ripple, after the badge has gone up and left for so many ticks.
fn extras(x: Int, ticks: Size, windows: [AppWindow]) -> List<Spark> {
  desktop = Desktop { name: "", start: Badge { x, y: 20, heading: :up_left }, windows }
  game = replay(desktop, List.filled(ticks, Push.rest)) else panic("it starts")
  sparks_of(game, windows)[1..]
}

test "a near miss is reported at the first wall, and not again at the second" {
  expect extras(24, 14, []) == [:near_miss(:top_left, 4)]
  expect extras(24, 18, []) == []
  expect extras(18, 12, []) == [:near_miss(:top_left, 2)]
  expect extras(28, 14, []) == []
}

test "a pop-up that closes is reported" {
  pop_up = window(:pop_up, 0, 0, 30, 10)
  expect extras(24, 4, [pop_up, window(:notes, 60, 0, 10, 10)]) == [:closed(pop_up)]
}
