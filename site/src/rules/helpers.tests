// What the tests of the rules share.
import ./attempt { Attempt }
import ./badge { Push }

pub fn played_out(take attempt: Attempt, run: [Push]) -> Attempt {
  for push in run { _ = attempt.tick(push) }
  attempt
}
