// Turns the badge's path into threads, and says which is on top where two of them cross.
import ./badge { Push }
import ./dye { Dye }
import ./flight { Flight }
import ./game { Game }
import ./geometry { Point }

part proofs/weave

// One leg of the path. `from` is its left end, whichever way the badge went.
pub data Thread { from: Point, to: Point, dye: Dye }

pub fn Thread.between(a: Point, b: Point, dye: Dye) -> Thread {
  if a.x <= b.x { Thread { from: a, to: b, dye } } else { Thread { from: b, to: a, dye } }
}

pub spec fn Thread.joins(self, a: Point, b: Point) -> Bool {
  (@from == a and @to == b) or (@from == b and @to == a)
}

pub fn Thread.is_falling(self) -> Bool { @to.y > @from.y }

// This is a plain weave: falling threads are on top in even columns, and rising ones in odd
// columns.
pub fn Thread.is_on_top_at(self, x: Int) -> Bool { @is_falling() == (x % 2 == 0) }

// Where threads cross, exactly one of them is on top, and each goes over and under by turns.
pub proof fn interlaces(falling: Thread, rising: Thread, x: Size) {
  require falling.is_falling() and not rising.is_falling()
  claim falling.is_on_top_at(x) != rising.is_on_top_at(x)
  claim if x > 0 { falling.is_on_top_at(x - 1) != falling.is_on_top_at(x) }
  claim if x > 0 { rising.is_on_top_at(x - 1) != rising.is_on_top_at(x) }
}

// The threads between a path's turns, oldest first. A badge that's left alone goes round and round,
// so a leg that was flown several times is listed once, in its latest color.
pub fn threads_of(turns: [Point]) -> List<Thread> {
  claim every i in 1..turns.size {
    any thread in result { thread.joins(turns[i - 1], turns[i]) }
  }

  claim every thread in result {
    any i in 1..turns.size { thread.joins(turns[i - 1], turns[i]) }
  }

  claim every thread in result { thread.from.x <= thread.to.x }

  var threads = List<Thread>(), seen = Set<(Point, Point)>()
  for i in reverse 1..turns.size {
    // Each leg so far has a thread, because one is skipped only if another has the same ends.
    invariant every done in i..turns.size {
      any thread in threads { thread.joins(turns[done - 1], turns[done]) }
    }

    invariant every ends in seen {
      any thread in threads { (thread.from, thread.to) == ends }
    }

    thread = Thread.between(turns[i - 1], turns[i], Dye.after(i - 1))
    if seen.has((thread.from, thread.to)) { continue }
    seen.add((thread.from, thread.to))
    threads.push(thread)
  }

  threads.reversed()
}

// The thread from the last turn to the badge. This is none while the badge is still at that turn.
pub fn loose_thread(game: Game) -> Thread? {
  (turn, center) = (game.turns[game.turns.size - 1], game.flight.badge.center())
  if turn == center { none } else { Thread.between(turn, center, Dye.after(game.bounces)) }
}

// The whole path is in the weave, and nothing else is: a thread covers a step of the grid exactly
// when the badge has taken that step, in either direction.
pub proof fn weave_is_the_path(game: Game, start: Flight, a: Point, b: Point) {
  require Flight.start(game.desktop) == start
  require (a.x - b.x).abs() == 1 and (a.y - b.y).abs() == 1
  claim takes_step(start, game.run, a, b)
    == ((any thread in threads_of(game.turns) { covers_step(thread.from, thread.to, a, b) })
      or (loose_thread(game) is some(loose) and covers_step(loose.from, loose.to, a, b)))

  legs_are_the_path(start, game.run, a, b)
}

// Whether, on some tick of the run, the badge goes from one of these points to the other.
pub spec fn takes_step(start: Flight, run: [Push], a: Point, b: Point) -> Bool {
  if run.is_empty() { return false }
  earlier = run[..run.size - 1]
  ends = (start.after_run(earlier).badge.center(), start.after_run(run).badge.center())
  ends == (a, b) or ends == (b, a) or takes_step(start, earlier, a, b)
}

// Whether the line between two ends is a diagonal that both a and b lie on.
pub spec fn covers_step(from: Point, to: Point, a: Point, b: Point) -> Bool {
  lies_between(from, to, a) and lies_between(from, to, b)
}

pub spec fn lies_between(from: Point, to: Point, point: Point) -> Bool {
  min(from.x, to.x) <= point.x <= max(from.x, to.x)
    and (from.x - from.y == point.x - point.y == to.x - to.y
      or from.x + from.y == point.x + point.y == to.x + to.y)
}
