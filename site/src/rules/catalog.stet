// The twelve screens, in the order that they open.
//
// To add a screen, get a run from `solver.solve`, or play one in the editor and copy it from the
// link.
import ./badge { Badge }
import ./course { Course }
import ./desktop { AppWindow, Desktop, window }
import ./run_text

pub data Level { desktop: Desktop, hint: Text, recorded: Text }

pub const levels: List<Level> = [
  level(
    "Fresh Install",
    "Hold → or the Wide button to flatten the badge, and watch where the dotted line goes.",
    Badge { x: 70, y: 34, heading: :down_left },
    [],
    "5w3w3w3w118",
  ),
  level(
    "Note to Self",
    "Windows are walls too. Tap for one notch at a time, and stop when the line turns gold.",
    Badge { x: 16, y: 42, heading: :up_left },
    [window(:notes, 34, 18, 28, 22)],
    "5w8t3t3t3t90",
  ),
  level(
    "Last Corner Standing",
    "Only a glowing corner counts. Your shape at each bounce picks the next diagonal.",
    Badge { x: 68, y: 26, heading: :down_right },
    [window(:files, 0, 0, 30, 20), window(:music, 0, 44, 34, 16), window(:charts, 72, 42, 24, 18)],
    "15t3t9t54w3w3w3w3w3w3w19",
  ),
  level(
    "Are You Sure?",
    "A pop-up closes when you bump it. There's a corner under one of these.",
    Badge { x: 20, y: 34, heading: :up_right },
    [
      window(:paint, 0, 0, 28, 18), window(:notes, 0, 44, 20, 16),
      window(:terminal, 68, 44, 28, 16), window(:pop_up, 76, 0, 20, 12),
      window(:pop_up, 40, 24, 20, 12),
    ],
    "5t24t10w3w29w3w3w3w78",
  ),
  level(
    "Letterbox",
    "A square won't fit through that slot. Go flat.",
    Badge { x: 14, y: 32, heading: :up_right },
    [
      window(:notes, 0, 0, 18, 14), window(:music, 0, 48, 22, 12), window(:terminal, 44, 0, 16, 24),
      window(:files, 44, 35, 16, 25),
    ],
    "31w10w3w3w28t5t3t3t3t3t2",
  ),
  level(
    "Cascade",
    "The long way round is the only way round.",
    Badge { x: 12, y: 40, heading: :down_right },
    [
      window(:notes, 0, 0, 26, 18), window(:files, 12, 8, 26, 18), window(:charts, 24, 16, 26, 18),
      window(:paint, 36, 24, 26, 18), window(:music, 0, 50, 18, 10),
      window(:terminal, 78, 48, 18, 12),
    ],
    "39w14t3t13t3t3t13",
  ),
  level(
    "You Have Won a Prize",
    "Close only as many as you have to.",
    Badge { x: 16, y: 32, heading: :down_right },
    [
      window(:terminal, 0, 0, 22, 14), window(:notes, 0, 46, 22, 14),
      window(:pop_up, 34, 2, 18, 12), window(:pop_up, 38, 17, 18, 12),
      window(:pop_up, 34, 32, 18, 12), window(:pop_up, 38, 47, 18, 12),
      window(:pop_up, 60, 24, 18, 12), window(:pop_up, 78, 0, 18, 12),
      window(:pop_up, 78, 48, 18, 12),
    ],
    "17w3w3w37t15w3w15t3t3t3t27w3w3w3w27t49",
  ),
  level(
    "Chimney",
    "Breathe in. The thinner you are, the fewer bounces the climb takes.",
    Badge { x: 30, y: 48, heading: :up_right },
    [
      window(:terminal, 0, 24, 54, 10), window(:music, 65, 24, 31, 10),
      window(:files, 0, 46, 16, 14), window(:notes, 82, 46, 14, 14),
    ],
    "13t3t7t3t22w5w10w8w3w2",
  ),
  level(
    "Do Not Disturb",
    "Knock first, then slip in flat, then see to the pop-up.",
    Badge { x: 20, y: 32, heading: :down_left },
    [
      window(:paint, 0, 0, 24, 16), window(:music, 0, 48, 30, 12), window(:notes, 78, 48, 18, 12),
      window(:terminal, 56, 0, 12, 16), window(:files, 56, 27, 40, 9),
      window(:pop_up, 40, 16, 16, 11), window(:pop_up, 80, 0, 16, 10),
    ],
    "5w3w7w3w98t15t10t7",
  ),
  level(
    "Split View",
    "Under one window and over the next.",
    Badge { x: 14, y: 24, heading: :down_right },
    [
      window(:notes, 0, 0, 38, 10), window(:files, 26, 10, 12, 28), window(:music, 0, 50, 16, 10),
      window(:terminal, 58, 20, 14, 40), window(:charts, 80, 0, 16, 10),
    ],
    "25t3t11t8w8w3w3w22t3t13t3t7w3w3w3w7w3w11t3t7t10t3t3t1",
  ),
  level(
    "Tiling Manager",
    "Only the top right is open, and there's a painting in the way.",
    Badge { x: 18, y: 30, heading: :down_right },
    [
      window(:terminal, 0, 0, 22, 14), window(:files, 0, 46, 22, 14),
      window(:charts, 74, 46, 22, 14), window(:notes, 38, 0, 20, 16),
      window(:music, 38, 44, 20, 16), window(:paint, 62, 22, 14, 14),
    ],
    "5w3w7t22w3w3w65",
  ),
  level(
    "Monday Morning",
    "Flat through the slot, thin down the shaft, and one last pop-up.",
    Badge { x: 14, y: 22, heading: :down_left },
    [
      window(:notes, 0, 0, 28, 12), window(:music, 0, 50, 28, 10), window(:files, 28, 0, 12, 28),
      window(:charts, 28, 39, 12, 21), window(:pop_up, 46, 10, 16, 10),
      window(:terminal, 58, 30, 12, 30), window(:paint, 81, 30, 15, 10),
      window(:notes, 80, 0, 16, 10), window(:pop_up, 80, 50, 16, 10),
    ],
    "5t44w3w3w44t3t15w38t3t3t3t44",
  ),
]

pub type LevelIndex = Int where 0 <= it < levels.size

fn level(name: Str, hint: Str, start: Badge, windows: [AppWindow], recorded: Str) -> Level {
  Level { desktop: Desktop { name, start, windows }, hint, recorded }
}

// The recorded run is replayed, just as any other course's is.
pub fn Level.course(self) -> Course {
  claim result.desktop == @desktop

  run = run_text.read(@recorded) else panic("the run for {@desktop.name} can't be read")
  Course.solved_by(@desktop, run) else panic("the run for {@desktop.name} doesn't solve it")
}
