import ./badge { Push }

// Left alone, the first screen goes round every 336 ticks and 11 bounces.
fn after_laps(laps: Int) -> Course {
  run = List.filled(336 * laps, Push.rest) + levels[0].course().solution.run
  Course.solved_by(levels[0].desktop, run) else panic("it's solved")
}

test "a worse run never replaces a better one" {
  var runs = BestRuns()
  for (laps, best) in [(2, 25), (1, 14), (2, 14), (0, 3), (1, 3)] {
    record(edit runs, after_laps(laps))
    expect bests(runs)[0]?.solution.bounces == best
  }
}

test "a solved screen opens just the next, and its stars are added up" {
  var runs = BestRuns()
  record(edit runs, after_laps(1))
  record(edit runs, levels[1].course())
  solved = bests(runs)
  expect [0, 1, 2, 3, 11].map(i => unlocked(solved, i) is not none)
    == [true, true, true, false, false]
  expect first_unsolved(solved).index == 2 and total_stars(solved) == 4
}

test "a saved run that's damaged, or misses, is ignored and can be replaced" {
  var runs = BestRuns()
  runs["Fresh Install"] = each("nonsense", "40", "")
  expect bests(runs).all(best => best is none)
  record(edit runs, after_laps(2))
  expect bests(runs)[0]?.solution.bounces == 25
}

test "with every screen solved, play goes on from the first" {
  var runs = BestRuns()
  for level in levels { record(edit runs, level.course()) }
  expect first_unsolved(bests(runs)).index == 0 and total_stars(bests(runs)) == 36
}
