// Turns the badge's path into threads, and says which is on top where two of them cross.
import ./dye { Dye }
import ./geometry { Point }

// One leg of the path. `from` is its left end, whichever way the badge went.
pub data Thread { from: Point, to: Point, dye: Dye }

pub fn Thread.between(a: Point, b: Point, dye: Dye) -> Thread {
  if a.x <= b.x { Thread { from: a, to: b, dye } } else { Thread { from: b, to: a, dye } }
}

pub fn Thread.is_falling(self) -> Bool { @to.y > @from.y }

// This is a plain weave: falling threads are on top in even columns, and rising ones in odd
// columns.
pub fn Thread.is_on_top_at(self, x: Int) -> Bool { @is_falling() == (x % 2 == 0) }

// Where threads cross, exactly one of them is on top, and each goes over and under by turns.
pub proof fn interlaces(falling: Thread, rising: Thread, x: Size) {
  require falling.is_falling() and not rising.is_falling()
  claim falling.is_on_top_at(x) != rising.is_on_top_at(x)
  claim if x > 0 { falling.is_on_top_at(x - 1) != falling.is_on_top_at(x) }
  claim if x > 0 { rising.is_on_top_at(x - 1) != rising.is_on_top_at(x) }
}

// The threads between a path's turns, oldest first. A badge that's left alone goes round and round,
// so a leg that was flown several times is listed once, in its latest color.
pub fn threads_of(turns: [Point]) -> List<Thread> {
  var threads = List<Thread>(), seen = Set<(Point, Point)>()
  for i in reverse 1..turns.size {
    thread = Thread.between(turns[i - 1], turns[i], Dye.after(i - 1))
    if seen.has((thread.from, thread.to)) { continue }
    seen.add((thread.from, thread.to))
    threads.push(thread)
  }

  threads.reversed()
}
