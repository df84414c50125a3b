import ./catalog { levels }

const sample = "4869.up_left-18-16-4.notes-40-10-60-30~pop_up-70-40-90-50.w10"

test "the format doesn't change, since links and saved courses depend on it" {
  course = read(sample) else panic("it's a course")
  expect course.desktop.name == "Hi"
    and course.desktop.start == Badge { x: 18, y: 16, heading: :up_left }
  expect course.desktop.windows[1].frame == Rect { left: 70, top: 40, right: 90, bottom: 50 }
  expect write(course) == sample
}

test "every screen reads back as it was written" {
  for level in levels { expect read(write(level.course())) == level.course() }
}

test "text that's damaged, or whose run misses, isn't a course" {
  for (good, bad) in [
    ("w10", "t10"),
    ("w10", "w9"),
    ("w10", "w10.1"),
    ("4869", "ff"),
    ("4869", "20"),
    ("18-16", "180-16"),
    ("notes-40-10", "notes-0-0"),
    ("notes", "virus"),
    ("-60-30", "-41-30"),
    ("-90-50", "-9223372036854775807-50"),
  ] {
    expect read(sample.replace(good, bad)) is none
  }

  expect read(sample.replace("~", "~" + "notes-40-10-60-30~".repeat(14))) is not none
  expect read(sample.replace("~", "~" + "notes-40-10-60-30~".repeat(15))) is none
}

test "no numbers in a link can make it panic" (a: Int, b: Int, c: Int, d: Int) {
  _ = read("4869.up_left-{a}-{b}-{c}..{d}")
  _ = read("4869.up_left-18-16-4.notes-{a}-{b}-{c}-{d}.w10")
}
