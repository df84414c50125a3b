// The button that keeps a solved desktop as a course, and that then copies its link.
import icons { Icon }
import widgets/toasts
import ../rules/course { Course }
import ../rules/desktop { is_fit_name }
import ../rules/drafting { Problem }
import ../state/library
import ../state/sharing

// It's one button throughout, so that the focus stays on it.
pub view KeepOrShare(course: Course, ...button) {
  live is_named = is_fit_name(course.desktop.name)
  live is_kept = library.has(course)

  <button
    class="key go"
    disabled={not @is_named}
    data-tip={if not @is_named { Problem.unnamed.advice }}
    on.click={if @is_kept { sharing.copy_link(course) } else { keep(course) }}
    ...
  >
    <Icon name={if @is_kept { icons.link } else { icons.bookmark }}/>
    if @is_kept { "Copy link" } else { "Keep course" }
  </button>
}

fn keep(course: Course) {
  library.keep(course)
  toasts.show(
    "“{course.desktop.name}” is now under Screens, with a par of {course.par()}.",
    kind: :success,
  )
}
