// What a tab is playing, in a form that it can save and come back to after a reload.
import json { Json }
import ./course_text
import ./desktop { Desktop, is_fit_name }
import ./drafting
import ./stage { Stage }

pub type Bookmark = course(Text) | trial(Desktop)
Bookmark is Json

// One of the twelve screens has none, since play goes on from the first that's unsolved.
pub fn of(stage: Stage) -> Bookmark? {
  match stage {
    :level(_) => none
    :custom(course) => :course(course_text.write(course))
    :trial(desktop) => :trial(desktop)
  }
}

// This is none if what was saved can't be played.
pub fn Bookmark.stage(self) -> Stage? {
  match self {
    :course(text) => :custom(try course_text.read(text))
    :trial(desktop) => if drafting.problem(desktop) is none { :trial(desktop) } else { none }
  }
}

// Any course, and any draft that Solve it accepts, comes back as it was.
pub proof fn comes_back(stage: Stage) {
  require is_fit_name(stage.desktop().name)
  require stage is :custom(_) or stage is :trial(desktop) and drafting.problem(desktop) is none
  claim of(stage) is some(saved) and saved.stage() == stage

  if stage is :custom(course) { course_text.reads_back(course) }
}
