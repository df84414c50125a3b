# Reviews

## 2027-01-09, at 1c98bdf

One bug, and a few things for the owner to decide.

### Bug: Copy link throws away the game under way if the browser refuses the clipboard

**Input.** Begin with nothing saved, in Chromium with the site's permission to write to the
clipboard denied (DevTools' `Browser.setPermission`, with `clipboard-write`).

1. In Make, move the badge by 32 presses of → and 4 of ↓. Press Solve it and Start, and after the
   corner, Keep course.
2. From Screens, play screen 1. Press Start, and pause after 9 bounces, with the badge at 74,46.
3. In Screens, press Copy link on My Desktop. Then press Play.

**The right answer** is screen 1, paused at 74,46 with 9 bounces, as it is when the copy succeeds.
The player asked for a link, and not for another game. README.md has a game outlast leaving and
coming back, and the last ticket was written because one can take many minutes.

**What it did.** It said "This browser wouldn't copy the link, so it's in the address bar", and
opened My Desktop at its start. The paused game and its save were gone, with no warning. Play showed
My Desktop, Back didn't bring the game back, and a reload showed screen 1 at its start.

### For the owner to decide

- **Back can throw a game away.** Open a link, win it, press Surprise me and play for a while. One
  press of the browser's Back opens the link at its start, and the browser's Forward doesn't bring
  the game back. That fits "Opening a different link begins at that link's start", but a stray swipe
  on a phone would do it too.
- **Edit a copy promises a little too much.** Its question says that Undo can bring the draft back
  "until you close or reload this page". One edit in a second tab also ends that, and the replaced
  draft is then gone.
- **A copy of a tab starts with the same game.** So it can serve as a place to go back to, without
  the mark of being assisted. Editing the saved game also removes the mark, as README.md says.
- **With storage full,** Keep course says that the course "is now under Screens", beside the notice
  that changes couldn't be saved. It's gone after a reload.
- **A glowing corner can be out of reach,** as README.md says. The editor accepts a draft whose only
  open corner is at the end of a slot that's 4 high and 56 long, and gives no advice.

### What was tried

All of it was on the built page, in Chromium. No real phone or other browser was tried.

- All twelve screens from the keyboard, each with a reload partway. Then 1,560 random steps of taps,
  pads, pausing, aiming, Rewind, Forward, Restart, reloads, help and Back. After each, the badge,
  windows, bounces, weave and assisted mark matched a separate model of README.md's rules.
- Reloads while running in real time, on the last tick before sleep, and after rewinding from sleep.
- Two tabs that play and edit, storage that's full or blocked, damaged saves and damaged links.
- Names with markup, a link's own separators, emoji, half a surrogate pair and odd spaces. Each was
  refused, or was kept and read back. At 360 pixels wide, a name of 30 Ws runs out of its toast.
- Dragging off the board, deleting during a drag, Undo, deleting a course and getting it back, and
  keys pressed in the help and in the name field.
- A link with 16 windows, 11,669 ticks and 654 bounces. It reloaded in 0.2 s, kept 20 ticks a second
  with the processor slowed four times, and was won, kept and saved as an SVG.
