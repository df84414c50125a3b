expect write([:rest, :rest, :wider, :taller, :rest]) == "2wt1"
expect read("3ww12")?.size == 17
expect read("12000")?.size == 12_000

test "text that isn't a run is refused" {
  for text in ["3x", "-1", "12001", "12000w", "99999999999999999999999"] {
    expect read(text) is none
  }
}

test "a run reads back as it was written" (run: List<Push>) { expect read(write(run)) == run }
