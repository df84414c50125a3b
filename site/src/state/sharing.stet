// Links to courses, going out and coming in.
import browser
import router
import widgets/toasts
import ../rules/course { Course }
import ../rules/course_text
import ./play

pub var uncopied_link: Text? = none

fn page_address() -> Text { window.location.href.cut('#').0 }

pub action copy_link(course: Course) {
  skip if running

  // Copying a link goes nowhere, saves nothing, and doesn't begin, rewind or resume a game.
  claim never uses Nav except [page_address]
  claim never uses Storage
  claim never uses play.stand_still
  claim never uses play.resume

  link = "{page_address()}#course-{course_text.write(course)}"
  if await Clipboard.write(link) {
    toasts.show("Link copied.", kind: :success)
  } else {
    @uncopied_link = link
  }
}

pub fn dismiss_link() { @uncopied_link = none }

pub fn follow_link(code: Str) {
  if course_text.read(code) is some(course) {
    play.open_linked(course)
  } else {
    toasts.show("That link is incomplete, or its run doesn't solve its desktop.", kind: :error)
    router.replace("#screens")
  }
}
