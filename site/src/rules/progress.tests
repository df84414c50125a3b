import ./badge { Push }

// Left alone, the first screen goes round every 336 ticks and 11 bounces.
fn after_laps(laps: Int, is_assisted: Bool = false) -> Finish {
  run = List.filled(336 * laps, Push.rest) + levels[0].course().solution.run
  Finish { course: Course.solved_by(levels[0].desktop, run) else panic("it's solved"), is_assisted }
}

fn recorded(level: Level) -> Finish { Finish { course: level.course(), is_assisted: false } }

test "a worse run never replaces a better one" {
  var runs = BestRuns()
  for (laps, best) in [(2, 25), (1, 14), (2, 14), (0, 3), (1, 3)] {
    record(edit runs, levels[0], after_laps(laps))
    expect bests(runs)[0]?.bounces() == best
  }
}

test "a solved screen opens just the next, and its stars are added up" {
  var runs = BestRuns()
  record(edit runs, levels[0], after_laps(1))
  record(edit runs, levels[1], recorded(levels[1]))
  solved = bests(runs)
  expect [0, 1, 2, 3, 11].map(i => unlocked(solved, i) is not none)
    == [true, true, true, false, false]
  expect first_unsolved(solved).index == 2 and total_stars(solved) == 4
}

test "a saved run that's damaged, or misses, is ignored and can be replaced" {
  var runs = BestRuns()
  runs["Fresh Install"] = each("nonsense", "40", "", "a", "a40", "aa5w3w3w3w118")
  expect bests(runs).all(best => best is none)
  record(edit runs, levels[0], after_laps(2))
  expect bests(runs)[0]?.bounces() == 25
}

test "with every screen solved, play goes on from the first" {
  var runs = BestRuns()
  for level in levels { record(edit runs, level, recorded(level)) }
  expect first_unsolved(bests(runs)).index == 0 and total_stars(bests(runs)) == 36
}

test "the best run has the most stars, then the fewest bounces, and then no assistance" {
  quick =
    Course.solved_by(levels[0].desktop, run_text.read("t64") else []) else panic("it's solved")
  best_first = [
    Finish { course: quick, is_assisted: false },
    after_laps(0),
    Finish { course: quick, is_assisted: true },
    after_laps(0, is_assisted: true),
    after_laps(1),
    after_laps(1, is_assisted: true),
    after_laps(2),
  ]

  expect best_first.map(it => it.bounces()) == [1, 3, 1, 3, 14, 14, 25]
  stars = [3, 3, 2, 2, 1, 1, 1]
  for earlier in 0..best_first.size {
    for later in 0..best_first.size {
      var runs = BestRuns()
      for i in [earlier, later] { record(edit runs, levels[0], best_first[i]) }
      expect bests(runs)[0] == best_first[min(earlier, later)]
      expect total_stars(bests(runs)) == stars[min(earlier, later)]
    }
  }
}
