part of remembered_run

// The two have the same badge and the same windows, in any order.
spec fn are_alike(a: Flight, b: Flight) -> Bool {
  a.badge == b.badge
    and (every window in a.windows { b.windows.has(window) })
    and (every window in b.windows { a.windows.has(window) })
}

proof fn stay_alike_for_a_tick(a: Flight, b: Flight, push: Push) {
  require are_alike(a, b)
  claim are_alike(a.after(push), b.after(push))

  prove every rect: Rect { is_clear(rect, a.windows) == is_clear(rect, b.windows) }
}

proof fn stay_alike(a: Flight, b: Flight, run: [Push]) {
  require are_alike(a, b)
  claim are_alike(a.after_run(run), b.after_run(run))

  last = run.last() else return
  earlier = run[..run.size - 1]
  stay_alike(a, b, earlier)
  stay_alike_for_a_tick(a.after_run(earlier), b.after_run(earlier), last)
}

proof fn hits_the_same(a: Desktop, b: Desktop, run: [Push]) {
  require a.equals_ignoring_name_and_order(b)
  claim hits_corner(a, run) == hits_corner(b, run)

  if Flight.start(a) is some(from_a) and Flight.start(b) is some(from_b) {
    stay_alike(from_a, from_b, run)
  }
}

// Neither a desktop's name nor the order of its windows has any bearing on what solves it.
proof fn solves_the_same(a: Desktop, b: Desktop, run: [Push]) {
  require a.equals_ignoring_name_and_order(b) and solves(a, run)
  claim solves(b, run)

  hits_the_same(a, b, run)
}
