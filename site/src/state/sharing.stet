// Links to courses, going out and coming in.
import browser
import router
import widgets/toasts
import ../rules/course { Course }
import ../rules/course_text
import ./play

fn page_address() -> Text { window.location.href.cut('#').0 }

pub action copy_link(course: Course) {
  skip if running

  // Copying a link goes nowhere, saves nothing, and doesn't begin, rewind or resume a game.
  claim never uses Nav except [page_address]
  claim never uses Storage
  claim never uses play.stand_still
  claim never uses play.resume

  code = course_text.write(course)
  if await Clipboard.write("{page_address()}#course-{code}") {
    toasts.show("Link copied.", kind: :success)
  } else {
    router.push("#course-{code}")
    toasts.show("This browser wouldn't copy the link, so it's in the address bar.")
  }
}

pub fn follow_link(code: Str) {
  if course_text.read(code) is some(course) {
    play.open_linked(course)
  } else {
    toasts.show("That link is incomplete, or its run doesn't solve its desktop.", kind: :error)
    router.replace("#screens")
  }
}
