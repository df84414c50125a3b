// Which part of the page is showing. It's kept in the address's fragment, so that Back works on any
// static host.
import router

pub type Place = play | screens

pub live current = Place.from_name(router.fragment()) else Place.play

pub fn go(to: Place) {
  if @current != to { router.push("#{to.name}") }
}
