import ./catalog { levels }
import ./course { Course }
import ./desktop { Desktop }
import ./progress { Unlocked }

// What's being played: one of the twelve screens, a course from somewhere else, or a draft that
// nobody has solved yet.
pub type Stage = level(Unlocked) | custom(Course) | trial(Desktop)

pub fn Stage.course(self) -> Course? {
  match self {
    :level(level) => levels[level.index].course()
    :custom(course) => course
    :trial(_) => none
  }
}

pub fn Stage.desktop(self) -> Desktop {
  match self {
    :level(level) => levels[level.index].desktop
    :custom(course) => course.desktop
    :trial(desktop) => desktop
  }
}

// Whether this is that very course, down to its name and the order of its windows.
pub fn Stage.is_exactly(self, course: Course) -> Bool { self == :custom(course) }

// Whether one patch under Screens stands for both. A trial has none.
pub fn Stage.has_same_patch_ignoring_order(self, other: Stage) -> Bool {
  match (self, other) {
    (:level(a), :level(b)) => a.index == b.index
    (:custom(a), :custom(b)) => a.equals_ignoring_order(b)
    else => false
  }
}

pub fn Stage.label(self) -> Text {
  match self {
    :level(level) => "Screen {level.index + 1} of {levels.size}"
    :custom(_) => "Custom course"
    :trial(_) => "Trial run"
  }
}

pub fn Stage.hint(self) -> Text {
  match self {
    :level(level) => levels[level.index].hint
    :custom(_) => "This desktop came with a recorded run that solves it, so it can be done."
    :trial(_) => "Hit a corner, and you can keep this course. Your run sets its par."
  }
}
