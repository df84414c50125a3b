// A run as short text. "w" is a tick that asks for wider, "t" is one that asks for taller, and a
// number is that many ticks of rest. So "3ww12" is 17 ticks.
import ./badge { Push }
import ./game { max_ticks }

pub fn write(run: [Push]) -> Text {
  var text = "", rests = 0
  for push in run {
    if push == :rest {
      rests += 1
      continue
    }

    if rests > 0 { text.add("{rests}") }
    text.add(if push == :wider { "w" } else { "t" })
    rests = 0
  }

  if rests > 0 { text.add("{rests}") }
  text
}

// The text may come from a link, so a run that's longer than any game is refused before it's built.
pub fn read(text: Str) -> List<Push>? {
  var run = List<Push>(), rests = 0
  for letter in text.bytes {
    if letter.to_digit(10) is some(digit) {
      rests = rests * 10 + Int(digit)
    } else {
      run.grow_by(rests, :rest)
      rests = 0
      run.push(match letter {
        'w' => :wider
        't' => :taller
        else => return none
      })
    }

    if run.size + rests > max_ticks { return none }
  }

  run.grow_by(rests, :rest)
  run
}
