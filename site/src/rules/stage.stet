import ./catalog { LevelIndex, levels }
import ./course { Course }
import ./desktop { Desktop }

// What's being played: one of the twelve screens, a course from somewhere else, or a draft that
// nobody has solved yet.
pub type Stage = level(LevelIndex) | custom(Course) | trial(Desktop)

pub fn Stage.course(self) -> Course? {
  match self {
    :level(index) => levels[index].course()
    :custom(course) => course
    :trial(_) => none
  }
}

pub fn Stage.desktop(self) -> Desktop {
  match self {
    :level(index) => levels[index].desktop
    :custom(course) => course.desktop
    :trial(desktop) => desktop
  }
}

pub fn Stage.next(self) -> Stage? {
  if self is :level(index) and index + 1 < levels.size { :level(index + 1) } else { none }
}

pub fn Stage.label(self) -> Text {
  match self {
    :level(index) => "Screen {index + 1} of {levels.size}"
    :custom(_) => "Custom course"
    :trial(_) => "Trial run"
  }
}

pub fn Stage.hint(self) -> Text {
  match self {
    :level(index) => levels[index].hint
    :custom(_) => "This desktop came with a recorded run that solves it, so it can be done."
    :trial(_) => "Hit a corner, and you can keep this course. Your run sets its par."
  }
}
