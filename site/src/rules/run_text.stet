// A run as short text. "w" is a tick that asks for wider, "t" is one that asks for taller, and a
// number is that many ticks of rest. So "3ww12" is 17 ticks.
import ./badge { Push }
import ./game { max_ticks }

part proofs/run_text

// Progress is saved as text, so a corner stays hit only if its run reads back.
pub proof fn reads_back(run: [Push]) {
  require run.size <= max_ticks
  claim read(write(run)) == run
}

pub spec fn is_run_text(text: [u8]) -> Bool {
  every letter in text { letter is '0'..='9' | 'w' | 't' }
}

// The run that a text stands for.
pub spec fn meaning(text: [u8]) -> [Push] { up_to_last_letter(text) + resting(last_number(text)) }

pub spec fn up_to_last_letter(text: [u8]) -> [Push] {
  letter = text.last() else return []
  earlier = text[..text.size - 1]
  if letter is '0'..='9' { return up_to_last_letter(earlier) }
  up_to_last_letter(earlier)
    + resting(last_number(earlier))
    + [if letter == 'w' { Push.wider } else { Push.taller }]
}

// The number that the text ends with, or 0 if it ends with a letter.
pub spec fn last_number(text: [u8]) -> Int {
  claim result >= 0

  letter = text.last() else return 0
  if letter is '0'..='9' { last_number(text[..text.size - 1]) * 10 + digit_of(letter) } else { 0 }
}

pub spec fn resting(ticks: Int) -> [Push] {
  claim result.size == max(ticks, 0) and every push in result { push == :rest }

  if ticks <= 0 { [] } else { resting(ticks - 1) + [Push.rest] }
}

pub fn write(run: [Push]) -> Text {
  claim is_run_text(result) and meaning(result) == run

  var text = "", rests = 0
  for at, push in run {
    invariant is_run_text(text) and last_number(text) == 0 and 0 <= rests <= at
    invariant up_to_last_letter(text) + resting(rests) == run[..at]

    if push == :rest {
      rests += 1
      continue
    }

    proof ends_in_number(text, rests)
    if rests > 0 { text.add("{rests}") }
    text.add(if push == :wider { "w" } else { "t" })
    rests = 0
  }

  if rests > 0 { text.add("{rests}") }
  text
}

// The text may come from a link, so a run that's longer than any game is refused before it's built.
pub fn read(text: Str) -> List<Push>? {
  claim never panics
  claim terminates
  claim (result is not none) == (is_run_text(text) and meaning(text).size <= max_ticks)
  claim if result is some(found) { found == meaning(text) }

  var run = List<Push>(), rests = 0
  for at, letter in text.bytes {
    invariant is_run_text(text.bytes[..at]) and run.size + rests <= max_ticks
    invariant run == up_to_last_letter(text.bytes[..at]) and rests == last_number(text.bytes[..at])

    proof only_grows(text, at + 1)
    if letter.to_digit(10) is some(digit) {
      rests = rests * 10 + Int(digit)
    } else {
      run.grow_by(rests, :rest)
      rests = 0
      run.push(match letter {
        'w' => :wider
        't' => :taller
        else => return none
      })
    }

    if run.size + rests > max_ticks { return none }
  }

  run.grow_by(rests, :rest)
  run
}
