import ./badge { Badge, Heading, Push }
import ./desktop { AppWindow, Desktop, window }

fn flight_from(start: Badge, windows: [AppWindow]) -> Flight {
  Flight.start(Desktop { name: "Test", start, windows }) else panic("the badge has no room")
}

// This is a square of 12 by 12.
fn square(x: Int, y: Int, heading: Heading) -> Badge { Badge { x, y, heading } }

// Holds a key until the next contact, and says how many ticks that took.
fn fly(edit flight: Flight, push: Push) -> (Int, Contact) {
  var ticks = 0
  loop {
    ticks += 1
    contact = flight.tick(push)
    if contact != :nothing { return (ticks, contact) }
  }
}

test "a wide badge meets a side wall earlier, and a tall one later" {
  for (push, ticks) in [(Push.rest, 20), (Push.wider, 16), (Push.taller, 24)] {
    var flight = flight_from(square(70, 20, :down_right), [])
    expect fly(edit flight, push) == (ticks, :bounce)
    expect flight.badge.heading == :down_left and flight.badge.outline().right == 96
  }
}

test "each corner counts when both of its walls are touched at once" {
  for (start, corner) in [
    (square(16, 16, :up_left), Corner.top_left),
    (square(80, 16, :up_right), Corner.top_right),
    (square(16, 44, :down_left), Corner.bottom_left),
    (square(80, 44, :down_right), Corner.bottom_right),
  ] {
    var flight = flight_from(start, [])
    expect fly(edit flight, :rest) == (10, :corner(corner))
  }
}

test "two walls one tick apart are only two bounces" {
  var flight = flight_from(square(16, 17, :up_left), [])
  expect fly(edit flight, :rest) == (10, :bounce)
  expect fly(edit flight, :rest) == (1, :bounce)
}

test "one notch turns a near miss into a corner" {
  var flight = flight_from(square(18, 16, :up_left), [])
  expect flight.tick(:wider) == :nothing
  expect fly(edit flight, :rest) == (10, :corner(:top_left))
}

test "the badge doesn't stretch into a wall, but does once it has left" {
  var flight = flight_from(square(89, 30, :down_right), [])
  expect flight.tick(:wider) == :bounce and flight.badge.stretch == 0
  expect flight.tick(:wider) == :nothing and flight.badge.stretch == 1
}

test "one notch meets a wall a tick early, or slips away from it for a tick" {
  var early = flight_from(square(88, 30, :down_right), [])
  expect early.tick(:wider) == :bounce
  expect early.badge == Badge { x: 89, y: 31, heading: :down_left, stretch: 1 }

  var late = flight_from(square(89, 30, :down_right), [])
  expect late.tick(:taller) == :nothing and late.tick(:rest) == :bounce
  expect late.badge == Badge { x: 91, y: 32, heading: :down_left, stretch: -1 }
}

test "a wall sends the badge back if its mirror would send it into a window's tip" {
  var flight = flight_from(square(89, 30, :down_right), [window(:notes, 74, 37, 10, 10)])
  expect flight.tick(:rest) == :bounce and flight.badge.heading == :up_left
}

test "a stretch is refused if a window's tip would then send the badge back into a wall" {
  var flight = flight_from(square(6, 20, :down_right), [window(:notes, 14, 26, 10, 10)])
  expect flight.tick(:wider) == :nothing and flight.badge == square(7, 21, :down_right)
}

test "the badge doesn't wedge itself between two windows" {
  slot = [window(:notes, 0, 0, 40, 60), window(:files, 54, 0, 42, 60)]
  var flight = flight_from(square(46, 30, :down_right), slot)
  expect flight.tick(:wider) == :nothing and flight.badge == square(47, 31, :down_right)
}

test "a nook between a window and a wall sends the badge back, and isn't a corner" {
  var flight = flight_from(square(36, 16, :up_left), [window(:notes, 0, 0, 20, 30)])
  expect fly(edit flight, :rest) == (10, :bounce) and flight.badge.heading == :down_right
}

test "the very tip of a window sends the badge back" {
  var flight = flight_from(square(20, 20, :down_right), [window(:notes, 30, 30, 10, 10)])
  expect fly(edit flight, :rest) == (4, :bounce) and flight.badge.heading == :up_left
}

test "a pop-up bounces the badge once and closes, and other windows stay" {
  windows = [window(:pop_up, 20, 40, 30, 10), window(:notes, 50, 0, 20, 30)]
  var flight = flight_from(square(20, 30, :down_right), windows)
  expect fly(edit flight, :rest) == (4, :bounce) and flight.badge.heading == :up_right
  expect fly(edit flight, :rest) == (20, :bounce) and flight.badge.heading == :up_left
  expect flight.windows == [windows[1]]
}

test "a badge that starts inside a window, or facing one that it touches, can't set off" {
  windows = [window(:notes, 30, 10, 20, 40)]
  for x in [24, 40] {
    expect Flight.start(Desktop { name: "", start: square(x, 30, :down_right), windows }) is none
  }
}
