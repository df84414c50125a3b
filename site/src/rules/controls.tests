import ./run_text

fn next_ticks(edit controls: Controls, count: Size) -> Text {
  var run = List<Push>()
  for _ in 0..count { run.push(controls.next_push()) }
  run_text.write(run)
}

test "taps between two ticks each count once" {
  var controls = Controls()
  for _ in 0..2 {
    controls.press("D", :wider)
    controls.release("D")
  }

  expect next_ticks(edit controls, 10) == "ww8"
}

test "a held key waits and then repeats, whatever the keyboard's own repeats do" {
  var controls = Controls()
  controls.press("W", :taller)
  expect next_ticks(edit controls, 2) == "t1"
  controls.press("W", :taller)
  expect next_ticks(edit controls, 7) == "2t1t1t"
}

test "the latest key wins, and the earlier one takes over when that's let go" {
  var controls = Controls()
  controls.press("W", :taller)
  expect next_ticks(edit controls, 1) == "t"
  controls.press("D", :wider)
  expect next_ticks(edit controls, 6) == "w3w1"
  controls.release("D")
  expect next_ticks(edit controls, 4) == "t1t1"
}
