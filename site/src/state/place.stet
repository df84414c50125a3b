// Which part of the page is showing. It's kept in the address's fragment, so that Back works on any
// static host.
import router

pub type Place = welcome | play | screens | make

// A course's link has the whole course in it.
pub live linked_course = router.fragment().strip_prefix("course-").map(code => Text(code))

pub live current = if @linked_course is not none {
  Place.play
} else {
  Place.from_name(router.fragment()) else Place.welcome
}

pub fn go(to: Place) {
  if router.fragment() != to.name { router.push("#{to.name}") }
}
