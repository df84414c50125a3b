// What this browser remembers.
import json { Json }
import storage
import ../rules/attempt { Attempt }
import ../rules/course { Course }
import ../rules/course_text
import ../rules/desktop { is_fit_name }
import ../rules/progress
import ../rules/remembered_run { SavedRun }

// Courses are saved as the text of their links, and each is replayed again when it's read.
data Saved { best_runs: Map<Text, Text> = Map(), courses: List<Text> = [] }
Saved is Json

live saved = storage.slot("hit-the-corner", Saved {})
live best_runs = @saved.value.best_runs
live course_texts = @saved.value.courses
live saved_run = storage.slot<SavedRun?>("hit-the-corner-draft-run", none)

pub live bests = progress.bests(@best_runs)
pub live courses = @course_texts.filter_map(text => course_text.read(text))
pub live remembered = remembered_run.read(@saved_run.value)

pub fn record(attempt: Attempt) {
  if attempt.earns_progress() { @saved.change(it => attempt.add_to(edit it.best_runs)) }
  if attempt.stage is :trial(_) {
    @saved_run.change(it => remembered_run.record(edit it, attempt))
  }
}

pub fn has(course: Course) -> Bool { @courses.any(kept => kept.equals_ignoring_order(course)) }

pub fn keep(course: Course) {
  // Under any other name, it couldn't be read back.
  require is_fit_name(course.desktop.name)

  text = course_text.write(course)
  @saved.change(it => if not it.courses.has(text) { it.courses.push(text) })
}

pub fn discard(course: Course) {
  @saved.change(it => it.courses.retain(text => course_text.read(text) != course))
}
