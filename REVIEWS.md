# Reviews

## 2027-01-09, at 1c98bdf

One bug, and a few things for the owner to decide.

### Bug: Copy link throws away the game under way if the browser refuses the clipboard

**Input.** Begin with nothing saved, in Chromium with the site's permission to write to the
clipboard denied (DevTools' `Browser.setPermission`, with `clipboard-write`).

1. In Make, move the badge by 32 presses of → and 4 of ↓. Press Solve it and Start, and after the
   corner, Keep course.
2. From Screens, play screen 1. Press Start, and pause after 9 bounces, with the badge at 74,46.
3. In Screens, press Copy link on My Desktop. Then press Play.

**The right answer** is screen 1, paused at 74,46 with 9 bounces, as it is when the copy succeeds.
The player asked for a link, and not for another game. README.md has a game outlast leaving and
coming back, and the last ticket was written because one can take many minutes.

**What it did.** It said "This browser wouldn't copy the link, so it's in the address bar", and
opened My Desktop at its start. The paused game and its save were gone, with no warning. Play showed
My Desktop, Back didn't bring the game back, and a reload showed screen 1 at its start.

### For the owner to decide

- **Back can throw a game away.** Open a link, win it, press Surprise me and play for a while. One
  press of the browser's Back opens the link at its start, and the browser's Forward doesn't bring
  the game back. That fits "Opening a different link begins at that link's start", but a stray swipe
  on a phone would do it too.
- **Edit a copy promises a little too much.** Its question says that Undo can bring the draft back
  "until you close or reload this page". One edit in a second tab also ends that, and the replaced
  draft is then gone.
- **A copy of a tab starts with the same game.** So it can serve as a place to go back to, without
  the mark of being assisted. Editing the saved game also removes the mark, as README.md says.
- **With storage full,** Keep course says that the course "is now under Screens", beside the notice
  that changes couldn't be saved. It's gone after a reload.
- **A glowing corner can be out of reach,** as README.md says. The editor accepts a draft whose only
  open corner is at the end of a slot that's 4 high and 56 long, and gives no advice.

### What was tried

All of it was on the built page, in Chromium. No real phone or other browser was tried.

- All twelve screens from the keyboard, each with a reload partway. Then 1,560 random steps of taps,
  pads, pausing, aiming, Rewind, Forward, Restart, reloads, help and Back. After each, the badge,
  windows, bounces, weave and assisted mark matched a separate model of README.md's rules.
- Reloads while running in real time, on the last tick before sleep, and after rewinding from sleep.
- Two tabs that play and edit, storage that's full or blocked, damaged saves and damaged links.
- Names with markup, a link's own separators, emoji, half a surrogate pair and odd spaces. Each was
  refused, or was kept and read back. At 360 pixels wide, a name of 30 Ws runs out of its toast.
- Dragging off the board, deleting during a drag, Undo, deleting a course and getting it back, and
  keys pressed in the help and in the name field.
- A link with 16 windows, 11,669 ticks and 654 bounces. It reloaded in 0.2 s, kept 20 ticks a second
  with the processor slowed four times, and was won, kept and saved as an SVG.

## 2027-01-09, a second review, at adac5e4

Three more bugs, worst first. Each takes an unusual path, and none touches a proved rule. The code
hasn't changed since the review above, so its bug is still open too.

### Bug: after Back from a link, a reload loses the paused game, or brings back another

**Input.** Begin with nothing saved, with the page at its folder's address and `#play`.

1. On screen 1, press Start, and pause after 3 bounces.
2. In the same tab, open a course's link in a way that loads the page afresh. One with `?from=chat`
   or `index.html` before the `#` does, as does a plain link clicked on another page of the same
   site. This is a course named Gift:
   `?from=chat#course-47696674.down_left-70-34-4..5w3w3w3w118`
3. Press the browser's Back. Screen 1 is there again, paused with its 3 bounces.
4. Reload.

**The right answer** is screen 1, paused with 3 bounces. README.md says that "a reload of the playing
page comes back to the game that was under way in that tab", and that game was on the screen.

**What it did.** It showed screen 1 at its start, and the game was gone, with no warning. If Gift had
been started and paused in step 2, the reload showed Gift, paused, in place of screen 1. It didn't
happen when the link was clicked on a different site.

### Bug: Undo can't bring back a replaced draft after 1,000 steps, though the question says it can

**Input.** Keep any course. In Make, add a Music window to the draft. In Screens, press Edit a copy
on the course, and then Replace. Click the badge, and move it to and fro with ← and → for 1,000
steps. Each repeat of a held key is a step, so that's about 35 seconds at 30 repeats a second. Then
Undo as far as it goes.

**The right answer** is the draft with the Music window. The player agreed to replace it on being told
"Undo can bring the draft back, but only until you close or reload this page", and did neither.

**What it did.** Undo stopped at the copy, and the draft was gone for good. After 999 steps it does
come back. Unlike the case in the review above, this needs no second tab.

### Bug: an arrow key panics after Delete or Undo during a drag

**Input.** In Make, with the first draft, press the mouse on the Paint window and drag it a little.
With the button still down, press Delete. The window is still drawn. Press →.

**The right answer** is that the key does nothing, since its window has been closed.

**What it did.** It panicked with "index out of range", and the page said "Something went wrong."
Nothing was lost. Ctrl+Z in place of Delete does the same, while dragging a window that was just
added. Doing it to Notes doesn't panic, but → then moves Paint, which wasn't selected.

### For the owner to decide

- **One click ends a long game, with no question.** Show me does, and so does pressing the patch in
  Screens of the very screen that's paused, which looks like the way back to it.
- **A short window under 576 pixels wide opens with the desktop out of view.** At 568 by 320, a small
  phone on its side, the page scrolls to Start and leaves 47 of the desktop's 330 pixels showing.
  The whole desktop and the pads can't be seen together. A laptop zoomed to 250% is much the same.
- **On a touch screen under 355 pixels wide, the menu bar runs off the side.** At 320, How to play is
  out of sight. The test for spilling over goes down only to 360.
- **Pause ignores a second finger.** While one thumb held Wide, a tap on Pause did nothing.
- **Screens is slow to open after long games.** With twelve best runs of about a minute each it took
  2 s to draw, and with three minutes each, 5 s. With nine of about nine minutes it took 10 s. That
  was with no GPU.

### What was tried

All of it was on the released page, in Chromium, with touch emulated. No real phone or other browser
was tried, and nobody has yet listened to the sound. Apart from what's above, it held up.

- Serving it from a folder, as `index.html` and with a query. Links whose `~` has become `%7E`.
- Back to a page that the browser had kept, after another tab had edited the draft and won a screen.
- Touch at eleven sizes from 320 to 1,180 wide: playing to a corner, and dragging in the editor. Two
  fingers on the pads, a long press, and a pad or Space held through the corner.
- A double click on Delete, five deletions in a row, and Undo from another page. Letters and Delete
  in the Add window menu, shortcuts after the focused button has gone, and Caps Lock.
- Sixty random desktops. Each came within 0.4 s, and a separate model agreed that its run solves it.
  The page also agreed with that model on which of 36 long saved runs solve their screens.
- A shaft in which the badge bounces on every tick. After 11,500 bounces it reloaded, kept 20 ticks
  a second, and rewound at once.
- A saved pattern, opened as a file by itself and looked at.
