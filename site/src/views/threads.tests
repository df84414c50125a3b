// Reads the drawn threads back, step by step, and compares them with where the badge has been.
import test_tabs { BrowserTab, css, wait }
import ../rules/badge { Push }
import ../rules/catalog { levels }
import ../rules/course_text
import ../rules/desktop { Desktop }
import ../rules/flight { Flight }
import ../helpers { open_muted, threads }

with test_tabs

test "the whole path stays on the screen, a thread for each leg" {
  tab = open_muted("/#play")
  tab.key_down("right")
  wait(8s)
  expect threads(tab) == ["M46 58L70 34", "M10 22L46 58", "M10 22L30 2", "M30 2L86 58"]
}

// A step along a diagonal, named by twice its middle so that its direction doesn't matter.
type Step = (Int, Int)

fn steps_flown(desktop: Desktop, run: [Push]) -> Set<Step> {
  var flight = Flight.start(desktop) else panic("it starts"), steps = Set<Step>()
  for push in run {
    before = flight.badge.center()
    _ = flight.tick(push)
    steps.add((before.x + flight.badge.x, before.y + flight.badge.y))
  }

  steps
}

fn steps_drawn(tab: BrowserTab, layer: Str) -> Set<Step> {
  var steps = Set<Step>()
  for n in 1..=tab.count(css("{layer} .yarn")) {
    line = tab.attribute(css("{layer} > :nth-child({n}) .yarn"), "d") else panic("it's a line")
    numbers = line[1..].replace("L", " ").split(' ').list().filter_map(word => word.to_int())
    [x, y, to_x, to_y] = numbers else panic("{line} isn't one straight line")
    expect to_x - x == (to_y - y).abs()
    rise = if to_y > y { 1 } else { -1 }
    for i in 0..to_x - x { steps.add((2 * (x + i) + 1, 2 * y + (2 * i + 1) * rise)) }
  }

  steps
}

test "partway along a leg, the weave is the path so far, even once the badge has gone round" {
  ticks = each(10, 50, 400)
  tab = open_muted("/#play")
  tab.click("Start")
  wait(50ms * ticks + 40ms)
  tab.click("Pause")
  flown = steps_flown(levels[0].desktop, List.filled(ticks, Push.rest))
  for layer in [".backdrop .under", ".backdrop .over"] { expect steps_drawn(tab, layer) == flown }
}

test "the longest screen's whole path is on the screen and in the cloth" {
  course = levels[11].course()
  tab = open_muted("/#course-{course_text.write(course)}")
  tab.set_frame_rate(4)
  tab.click("Show me")
  wait(12s)
  flown = steps_flown(course.desktop, course.solution.run)
  for layer in [".backdrop .under", ".backdrop .over", "#path-0 .under", "#path-0 .over"] {
    expect steps_drawn(tab, layer) == flown
  }
}
