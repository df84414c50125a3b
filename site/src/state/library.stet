// What this browser remembers.
import json { Json }
import storage
import ../rules/course { Course }
import ../rules/progress

data Saved { best_runs: Map<Text, Text> = Map() }
Saved is Json

live saved = storage.slot("hit-the-corner", Saved {})
live best_runs = @saved.value.best_runs

pub live bests = progress.bests(@best_runs)

pub fn record(solved: Course) {
  @saved.change(it => progress.record(edit it.best_runs, solved))
}
