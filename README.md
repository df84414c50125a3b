# Hit the Corner

A screensaver badge bounces round a desktop and never changes speed. You stretch it wide or tall, so
that it meets each wall earlier or later, until it lands exactly in a corner. Its whole path stays
behind as a weave, which is then mirrored into a cloth that you can save.

It's a page of HTML and SVG with no server, written in Stet. Stet's pages are experimental, and this
one has been tried only in Chromium.

    stet run --watch    # serves it at http://127.0.0.1:8080
    stet test           # runs the tests, and with --scripts those in test/ too
    stet prove          # proves the claims
    stet release        # writes the site to site/dist, which works from any folder of a host

## Playing

| To | Press |
|-|-|
| Go wide and flat | ← → A D, or the Wide button |
| Go tall and thin | ↑ ↓ W S, or the Tall button |
| Go back to the last bounce | Backspace, or the Rewind button |
| Take back a Rewind | Shift and Backspace, or the Forward button |
| Pause, restart, mute or get help | P, R, M or ? |

A tap is one notch, a held key repeats, and the badge keeps its shape when you let go. The dotted
line shows its next three walls, and turns gold when it ends in a corner. Windows are walls, and a
pop-up closes when it's bumped.

W, A, S and D are the keys in those places on any keyboard layout. If one of them types a shortcut's
letter, as S's place types R on Colemak, it only stretches the badge. The shortcuts go by letter, so
Colemak has no key for Restart, and a Cyrillic layout has no P, R or M. The buttons serve there.

- **Screens** has twelve desktops, each opened by a corner on the one before. Par or better earns
  three stars, and up to twice par earns two. Your best run on each becomes a patch of a quilt. It's
  the one with the most stars, then the fewest bounces, and then the unassisted one.
- **A patch** in Screens returns to its screen's or course's game if that's under way, just as Play
  does, even if the game began from the course's link. Restart is the way to begin afresh. Any other
  patch opens at its start, and so does that one before a game, once it's over, or during Show me.
- **Show me** plays a course's recorded run, which earns nothing. Par is one and a half times that
  run's bounces, rounded down, plus two.
- **Make** is an editor. Drag a piece or move it with the arrow keys, and resize a window by its
  handle or with Shift and the arrows. Once you've solved your desktop, you can keep it and copy a
  link that holds both the desktop and your run. There's one draft, so **Edit a copy** asks before
  it replaces one that you haven't kept, or whose remembered run isn't kept under any name. Undo
  reaches the replaced draft however many steps came after, until you close or reload the page, or
  edit in another tab, whose work Undo mustn't erase.
- **Copy link** changes neither the game, the page nor the address. If the browser refuses the
  clipboard, the page says so, and shows the whole link to select and copy until you dismiss it.
- **Surprise me** makes up a desktop, and offers it once the solver's run has solved it.

There's one game at a time. Show me, Solve it, Surprise me and opening a link, also by Back, begin a
new one with no question. But the link of the course that's already open leaves its game as it is.

In the editor, the arrows move only the selected piece. It stays selected through Undo and Redo for
as long as it's there, but another tab's edit leaves no window selected. Once the selected window
has gone, the arrows move nothing until you select a piece, by pointer or by Tab. Any change to the
draft during a drag ends the drag at once, and the board shows the draft as it now is.

The editor remembers one solving run, from the moment of a trial's corner:

- Another trial's corner replaces it if it's on a different desktop, or has fewer bounces. Desktops
  are the same if their windows and the badge's start are, whatever their names, and whatever order
  the windows were added in. Corners on screens and courses leave it alone.
- While the draft is the desktop that it solved, the editor says so, and offers **Keep course**, or
  **Copy link** if that run is kept under that name.
- Keep course, there or after a trial's corner, keeps the remembered run under the name that the
  draft has now, which has to be one that Solve it accepts. It never changes a course that's kept.
  If another tab has since solved a different desktop, a trial's ending keeps its own run.

Progress, courses, the draft and its run are kept in the browser's storage.

### Going back, and aiming

**Rewind** goes back to the latest bounce before the present tick, or else to the start, and pauses.
Everything is as it was then, including the time left before sleep. **Forward** takes back one
Rewind, until you resume or restart. Each goes once for a press, however long it's held. Rewind
wakes a game that has gone to sleep, and Forward puts it back. Neither works after a corner, or
during Show me.

While your game is paused, each press of a stretch key or button moves an **aim** by one notch, and
holding adds nothing. The gauge shows the aim beside the badge's shape, and the dotted line allows
for it.

- On resuming, the badge asks for the notches between its shape and the aim, one on each tick. A
  refused notch isn't asked for again. Presses made meanwhile come after them.
- If you pause before they're used up, the rest remain as the aim, counted from the shape that the
  badge has then. Presses that were still waiting are dropped, as at any pause.
- Rewind, Forward and a new game drop the aim. Opening the help, or leaving and coming back,
  doesn't. At the very start there's nothing to rewind, even if there's an aim.
- The dotted line stops where the game will go to sleep, so it's never gold for a corner that
  there's no time to reach.

A game is **assisted** once it has been rewound, or has resumed with an aim other than its shape,
and stays so until it's restarted. An assisted corner opens the next screen, but earns two stars at
most, on a screen or a course. Screens marks a best run that was assisted, and runs that were saved
before there was a Rewind are unassisted. In a trial it counts as any other corner: the remembered
run, par and links go by bounces, and carry no mark.

### Reloading

A reload of the playing page comes back to the game that was under way in that tab, whether it was
running or paused, on a screen, a trial, a random desktop, a kept course or a link. Each tab has its
own. It comes back paused, on the tick where it was left, with the same badge, pop-ups, bounces,
weave and time left, and goes on as any paused game does.

- The aim is dropped, and there's nothing to go forward to. An assisted game is still assisted, even
  if it was rewound to its very start, and a reload doesn't make a game assisted.
- It's the game that was on the screen, however you got there. That includes a page that Back or
  Forward brought back, whatever was played in that tab meanwhile.
- Opening a different link begins at that link's start.
- No game comes back before it's started, after Restart, once it's over, or during Show me. A reload
  of any other page, such as Screens or Make, drops the game.
- Nor does one come back if what's saved is damaged, if the browser couldn't save its latest tick,
  or if the saved runs don't open its screen. No error is shown.

When no game comes back, the playing page has that tab's trial, random desktop or kept course,
waiting at its start, if the browser could save it. A link comes back for as long as it's in the
address. After any other reload, play goes on from the first unsolved screen.

## Where the brief was open

Changing any of the first three can stop saved runs and shared links from solving their desktops.

- The two walls of a corner are the screen's own. A nook made by a window isn't a corner, and just
  sends the badge back, as the very tip of a window does.
- One wall turns the badge as a mirror does. If that would send it straight into another, it goes
  back the way that it came. A pop-up that only blocks the mirror bounce stays open.
- A tick is a step, then a stretch, then a bounce. A stretch is refused if it would push into a
  wall, or if it would wedge the badge, which means that the way it has to leave by is blocked too.
  That holds even if another diagonal is free.
- A corner glows if the badge fits there, whether or not it can get there. So a custom course can
  have a glowing corner that's out of reach, as at the end of a long slot that's four high.
- A screen is also open if its own corner has been hit, even if the run before it has been lost.
- After ten minutes without a corner the screen goes to sleep, and that game is over.

## The rules, and how they're kept

### Proved

These rules hold for every desktop and every run of moves, both in play and in a replay.

Apart from "Keys, links and the draft", the proofs cover the rules and not the page around them.
What the page draws, what it hands to the rules, and what it saves and when, are only tested. And
someone who edits the browser's storage can put a solving run there, or change a game's moves or its
mark of being assisted.

**The badge** (flight.stet, laws.stet, game.stet)

- On each tick it moves exactly one step across and one step up or down, and it always has room for
  the next. No part of it is ever inside a window or off the screen.
- It's 12 by 12 as a square, and each notch trades two of height for two of width, up to four
  notches either way.
- Its shape changes only by the notch that was asked for. That notch is refused only at the end of
  the range, or if the badge would be in a wall or wedged. So it's taken even if it brings the badge
  up against a wall, or falls on the tick of a bounce.
- It turns exactly when something is in its way, and leaves as "Where the brief was open" says.
- A game is won exactly when it touches two of the screen's walls on the same tick. That corner is
  the one named, and nothing changes afterward.
- A window closes exactly when it's a pop-up that's in the badge's way.
- The score is the number of times that it has turned, not counting the corner.

**The weave** (weave.stet). A thread covers a step of the grid exactly when the badge has taken that
step.

**Courses** (course.stet, course_text.stet)

- Every course has been solved. That's checked on every call, by replaying its run: for the twelve
  screens, links, kept courses, saved scores and random desktops. The check is proved to pass
  exactly when the run first hits a corner on its last tick, within the time allowed.
- A course whose name the editor would accept reads back from its link, or from its saved text, as
  the same course.
- Par and a run's stars are as "Playing" says, so an assisted corner never earns three.

**Rewinding and aiming** (attempt.stet, game.stet, forecast.stet)

- After any rewinding and aiming, the badge, the pop-ups, the path, the score and the time left are
  exactly what the remaining moves make them from the start. Those moves are the run that's saved.
- Rewind goes to the latest bounce before the present tick, or else to the start. Forward brings
  back the moves that the latest Rewind took away, until the game is resumed. Both drop the aim, and
  neither does anything after a corner or in a recorded run.
- A press while aiming moves the aim one notch within the range, and changes nothing else. On
  resuming, the badge asks for the aim's notches, one on each tick, and each only once.
- If nothing is pressed, the badge lands exactly where the dotted line says, in those shapes. The
  line is gold exactly when it ends in a corner, and the game is then won there.
- A Rewind makes a game assisted, as does resuming with an aim, and it then stays so. Aiming alone,
  or playing without an aim, doesn't.

**The remembered run** (remembered_run.stet)

- Only the player's corner in a trial changes it, exactly as "Playing" says. So it never gives way
  to a worse run on the same desktop.
- The draft is counted as solved exactly when it's the same desktop as that run's. The course on
  offer is then that very draft, with that run, which solves it.
- A course is kept only under a name that the editor accepts. That's checked on every call.

**Reloads** (saved_game.stet, bookmark.stet)

- Once it's saved, the player's unfinished game on an open screen, a course or a trial reads back
  with the same moves, badge, pop-ups, path, score and time left. It's assisted exactly if it was,
  and has no aim and nothing to go forward to. So its corner has the whole run, as any other has.
- Whatever was saved, a game that's read back is exactly what its moves make it from the start. It
  isn't over, and isn't on a screen that's shut.
- A recorded run, or a game that's over, is never made into a saved game.
- A tab's trial or course reads back as it was, even with no game under way.

**Opening screens** (progress.stet, attempt.stet)

- The player's corner on a screen opens the next, and no other new one. A game that's unfinished,
  has gone to sleep or was only watched opens nothing, and nor does a link's course or a draft.
- The screens on offer are the first, and each that has a saved run which solves it or the one
  before. No game shuts a screen.
- After the player's corner, that screen's best run is as good as this run, and as its best was
  before, in the order that "Playing" gives. No game lowers a screen's stars, and an assisted one
  never brings them up to three. A run that was saved with no mark is unassisted.
- A screen can be played only if those rules have opened it. A link can hold a copy of any screen's
  desktop, but its corner adds nothing to your progress.

**Speed, taps and glowing corners** (pacer.stet, controls.stet, desktop.stet)

- A tick is due every 50 ms, and no time is gained or lost on a frame of up to a quarter of a
  second. A longer frame counts as a quarter of a second and slows the game, which is only tested.
- The controls hand over each tap once and in order, and ask for nothing that isn't tapped or held.
  A pause, a Rewind or a new game drops any taps that are still waiting, which isn't proved.
- A corner glows exactly when the badge fits there in some shape once the pop-ups are gone.

**Keys, links and the draft** (app.stet, commands.stet, sharing.stet, drafting.stet). These are
about the page itself, so they rest on Stet's experimental model of pages.

- No key or click plays a new tick. Only the frame loop does.
- A key that stretches the badge never runs a shortcut as well. Of the shortcuts, only Undo and Redo
  repeat while they're held.
- Copying a link never changes the address or what's saved, and never begins, rewinds or resumes a
  game, whatever the browser answers.
- Edit a copy asks first, unless its check finds that nothing would be lost. That check never passes
  a draft that's solved by a remembered run which isn't kept. That it also stops for any other
  unkept draft, and is given the right draft and run, is only tested.
- When the draft's windows change, the selection goes to the window with the same id, or to none if
  that has gone. That each window keeps its own id, and that the arrows go by the selection, is only
  tested.

### Only tested

- All that's drawn. The weave is read back from the page and the cloth, and compared with the
  badge's path step by step. One page test plays all twelve screens from the keyboard.
- That "Paused" and "Recorded run" neither cover the desktop nor move it, at six sizes, and that a
  game's hint goes when it's over. "Assisted", Rewind, Forward and the advice on aiming are checked
  against the desktop at five sizes.
- Which keys and fingers ask for which notch, how a held key repeats, pausing, and storage. A script
  in test/ tries a Colemak key in Chromium.
- That the frame loop plays the ticks that are due, that presses aim only during a pause, and that
  later presses wait for the aim's notches.
- Which patch returns to the game, for each kind of game in each state.
- The link that's shown when the clipboard is refused, by a script in test/.
- That a corner's run is saved, and what the buttons then offer and keep.
- When the game under way is saved or dropped, writing it as JSON, which addresses come back to it,
  and that the badge stays still until you resume. A script in test/ reloads after Back and Forward.
- That each of the twelve recorded runs solves its screen, that the time allowed is ten minutes, and
  the total of stars.
- The editor and its Undo. Drags and arrows are compared with what the player chose, through random
  edits, Undo, Redo and another tab's changes.
- The solver, random desktops, near misses, and the threads' colors.

The sound is run by a test, but nothing checks what it sounds like, or how the animations look.

## The code

| In site/src | Is |
|-|-|
| rules/ | Plain types and functions, with the claims. Begin at flight.stet, game.stet and course.stet |
| rules/proofs/ | The longer lemmas, which no build runs |
| state/ | The page's vars, the frame loop, the keys, storage and sound |
| views/ | The markup, with a style sheet beside each file that needs one |

It uses Stet's look, icons, dialog, toasts, menus, tooltips, shortcuts and undo. It leaves out tabs,
since its three sections are links that Back should follow. It also leaves out extra/sortable and
extra/gestures, which reorder lists and pan canvases, since the editor places things on a fixed
grid. Rewind doesn't use undo, which would keep a whole copy of the game for each bounce. It replays
the run instead. A tab's game and bookmark are written straight to storage, since a slot leaves an
older save in place when there's no room for the latest.
