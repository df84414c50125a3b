part of weave

// By induction on the run. A tick adds one step to the last leg, since the badge has kept to one
// diagonal since its last turn.
proof fn legs_are_the_path(start: Flight, run: [Push], a: Point, b: Point) {
  require (a.x - b.x).abs() == 1 and (a.y - b.y).abs() == 1

  spec turns = start.turns_on(run)
  spec last = turns[turns.size - 1]
  spec badge = start.after_run(run).badge
  claim (badge.x - last.x) * badge.heading.dx == (badge.y - last.y) * badge.heading.dy >= 0
  claim takes_step(start, run, a, b)
    == ((any i in 1..turns.size { covers_step(turns[i - 1], turns[i], a, b) })
      or covers_step(last, badge.center(), a, b))

  if not run.is_empty() { legs_are_the_path(start, run[..run.size - 1], a, b) }
}
