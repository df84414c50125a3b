test "each leg has the next color, and one that's flown again keeps only its latest" {
  (a, b, c) = (Point { x: 10, y: 10 }, Point { x: 20, y: 20 }, Point { x: 25, y: 15 })
  expect threads_of([a]) == []
  expect threads_of([a, b, c, b])
    == [Thread { from: a, to: b, dye: :cyan }, Thread { from: b, to: c, dye: :lime }]
}

test "no leg of the path is ever left out" (places: List<(Bool, Bool)>) {
  turns = places.map(((x, y)) => Point { x: if x { 9 } else { 3 }, y: if y { 9 } else { 3 } })
  threads = threads_of(turns)
  for i in 1..turns.size {
    ends = [turns[i - 1], turns[i]]
    expect threads.any(it => [it.from, it.to] == ends or [it.to, it.from] == ends)
  }
}
