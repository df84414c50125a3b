import ./catalog { levels }
import ./solver

type Change = move(u8, i8, i8) | resize(u8, i8, i8) | move_badge(i8, i8) | add(App) | turn

fn id_of(draft: Draft, which: u8) -> Int { draft.windows[Int(which) % draft.windows.size].id }

test "whatever is done to a draft, it stays on the screen and the badge stays on even lines" (
  changes: List<Change>,
) {
  var draft = Draft(first_draft())
  for change in changes {
    match change {
      :move(which, dx, dy) => draft.move(:window(id_of(draft, which)), dx, dy)
      :resize(which, dx, dy) => draft.resize(id_of(draft, which), dx, dy)
      :move_badge(dx, dy) => draft.move(:badge, dx, dy)
      :add(app) => _ = draft.add(app)
      :turn => draft.turn_badge()
    }

    expect draft.start.outline().is_on_screen()
      and draft.start.x % 2 == 0
      and draft.start.y % 2 == 0
    expect draft.desktop().windows.all(it => it.frame.is_on_screen() and it.frame.width() >= 8)
  }
}

test "a window keeps its size against the edge, and doesn't shrink away" {
  var draft = Draft(first_draft())
  draft.move(:window(1), 500, -3)
  expect draft.windows[1].window == window(:paint, 70, 19, 26, 18)
  draft.resize(1, -500, 500)
  expect draft.windows[1].window == window(:paint, 70, 19, 8, 41)
}

test "a new window avoids the others, and the seventeenth isn't added" {
  var draft = Draft(first_draft())
  expect draft.add(:music) == :window(2)
  expect draft.windows[2].window == window(:music, 26, 6, 20, 12)
  for _ in 0..20 { _ = draft.add(:files) }
  expect draft.add(:files) is none and draft.windows.size == 16
}

test "a draft's problem is named" {
  draft = first_draft()
  expect problem(draft) is none
  expect problem(Desktop { ..draft, name: " " }) == :unnamed

  // Some phones' keyboards get past a field's limit, and a link can't hold a longer name.
  expect problem(Desktop { ..draft, name: "é".repeat(30) }) is none
  expect problem(Desktop { ..draft, name: "é".repeat(31) }) == :unnamed
  expect problem(Desktop { ..draft, windows: [window(:notes, 22, 30, 10, 10)] }) == :no_room
  bars = [window(:notes, 0, 0, 96, 8), window(:files, 0, 52, 96, 8)]
  expect problem(Desktop { ..draft, windows: bars }) == :no_corner
}

test "a draft is spare only while it's untouched, or just like a course that's kept" {
  kept = [levels[0].course(), levels[1].course()]
  expect is_spare(first_draft(), none, []) and is_spare(levels[1].desktop, none, kept)
  expect not is_spare(levels[2].desktop, none, kept)
  for original in [first_draft(), levels[1].desktop] {
    var turned = Draft(original)
    turned.turn_badge()
    expect not is_spare(turned.desktop(), none, kept)
      and not is_spare(Desktop { ..original, name: "Mine" }, none, kept)
  }
}

test "even an untouched draft isn't spare while a run that solves it is kept under no name" {
  draft = first_draft()
  run = solver.solve(draft, 5000) else panic("the first draft can be solved")
  solved = Course.solved_by(draft, run)
  renamed = Course.solved_by(Desktop { ..draft, name: "Mine" }, run) else panic("it's solved")
  expect not is_spare(draft, solved, [])
  expect is_spare(draft, solved, [renamed]) and is_spare(draft, levels[0].course(), [])
}
