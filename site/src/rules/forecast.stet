// Where the badge will go if its shape is left as it is. This flies a copy by the real rules, so
// the guide that's drawn from it can't disagree with them.
import ./badge { Badge }
import ./flight { Flight }
import ./laws { touches_two_walls }

const contacts_shown = 3

// `landings` has the badge at each of its next contacts.
pub data Forecast { landings: List<Badge>, ends_in_corner: Bool }

pub fn forecast(flight: Flight) -> Forecast {
  // The line is gold exactly when it ends in a corner, and passes through none on the way.
  claim 1 <= result.landings.size <= 3 and (result.ends_in_corner or result.landings.size == 3)
  claim every i, landing in result.landings {
    touches_two_walls(landing.outline())
      == (result.ends_in_corner and i == result.landings.size - 1)
  }

  var ahead = copy flight, landings = List<Badge>()
  while landings.size < contacts_shown {
    contact = ahead.tick(:rest)
    if contact != :nothing { landings.push(ahead.badge) }
    if contact is :corner(_) { return Forecast { landings, ends_in_corner: true } }
  }

  Forecast { landings, ends_in_corner: false }
}
