// Looks for a run with few bounces that a person could play. It only proposes runs, and
// Course.solved_by decides whether they count.
import ./badge { Badge, Push, Stretch, max_stretch }
import ./desktop { Desktop }
import ./flight { Contact, Flight }

// After each bounce the solver takes a quarter of a second to react, and then taps a key five times
// a second.
const reaction_ticks = 5
const ticks_between_taps = 4

// A flight just after a contact, and the run that led there.
data Route { flight: Flight, run: List<Push> }

// This is a breadth-first search that chooses one shape for each leg of the path. It gives up once
// it has gone on from `max_routes` places.
pub fn solve(desktop: Desktop, max_routes: Int) -> List<Push>? {
  var routes = Deque<Route>()
  routes.push_back(Route { flight: try Flight.start(desktop), run: [] })
  var seen = Set<(Badge, Int)>()

  for _ in 0..max_routes {
    route = try routes.pop_front()
    for shape in shapes_nearest(route.flight.badge.stretch) {
      var next = copy route
      if next.fly_leg(shape) is :corner(_) { return next.run }

      place = (next.flight.badge, next.flight.windows.size)
      if seen.has(place) { continue }
      seen.add(place)
      routes.push_back(next)
    }
  }

  none
}

// Trying these in order favors runs with few taps.
fn shapes_nearest(stretch: Stretch) -> List<Int> {
  List.filled_by(2 * max_stretch + 1, i => i - max_stretch).sorted_by(it => (it - stretch).abs())
}

// Taps toward a shape until the next contact, which comes soon because the screen has walls.
fn Route.fly_leg(edit self, shape: Int) -> Contact {
  var ticks = 0
  loop {
    is_tapping = ticks >= reaction_ticks and (ticks - reaction_ticks) % ticks_between_taps == 0
    push = if is_tapping { push_toward(shape, @flight.badge.stretch) } else { Push.rest }
    @run.push(push)
    contact = @flight.tick(push)
    if contact != :nothing { return contact }
    ticks += 1
  }
}

fn push_toward(shape: Int, stretch: Stretch) -> Push {
  if shape > stretch { :wider } else if shape < stretch { :taller } else { :rest }
}
