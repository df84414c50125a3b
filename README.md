# Hit the Corner

Everyone has waited for a screensaver's logo to land exactly in a corner, and in this game you can
help. A badge bounces round a desktop and never changes speed. You stretch it wide or tall, so that
it meets each wall earlier or later, until it hits a corner. Its whole path stays behind as a weave,
which is then mirrored into a cloth that you can save.

## Running and playing it

The game is a page of HTML and SVG with no server, written in Stet.

    stet run --watch    # serves it at http://127.0.0.1:8080
    stet test           # runs the tests, and with --scripts those in test/ too
    stet prove          # proves the claims
    stet release        # writes the site to site/dist, which works from any folder of a host

For a first game, run `stet run --watch`, open that address and press **Start playing**. You're on
screen 1. Press → and hold it. The badge sets off and flattens, and the dotted line turns gold.
After about seven seconds the page says "Bottom right, after 3 bounces." You've earned three stars,
and **Next screen** leads on.

| To | Press |
|-|-|
| Go wide and flat | ← → A D, or the Wide button |
| Go tall and thin | ↑ ↓ W S, or the Tall button |
| Go back to the last bounce | Backspace, or the Rewind button |
| Take back a Rewind | Shift and Backspace, or the Forward button |
| Pause, restart, mute or get help | P, R, M or ? |

**Play** shows your game. **Screens** has the twelve screens and the courses that you've kept.
**Make** is an editor for a desktop of your own.

## The rules

### The badge

Changing a rule in this part can stop saved runs and shared links from solving their desktops.

- A tick comes every 50 ms. It's one step along a diagonal, then a stretch, and then any bounce.
- The badge is 12 by 12 as a square. Each notch trades two of height for two of width, up to four
  notches either way.
- Windows are walls, and no part of the badge is ever inside one or off the screen.
- A stretch is refused if it would push into a wall, or if it would wedge the badge, which means
  that the way it has to leave by is blocked too. That holds even if another diagonal is free.
- One wall turns the badge as a mirror does. If that would send it straight into another, it goes
  back the way that it came. A nook made by a window sends it back too, as a window's very tip does.
- A pop-up closes when it's bumped. One that only blocks the mirror bounce stays open.
- You win when the badge touches two of the screen's own walls on the same tick, so a nook isn't a
  corner. Your score is the number of bounces before that.
- After ten minutes without a corner the screen goes to sleep, and that game is over.

### Keys, the dotted line and the glow

- A tap is one notch, a held key repeats, and the badge keeps its shape when you let go. A pause, a
  Rewind or a new game drops any taps that are still waiting for their tick.
- W, A, S and D are the keys in those places on any keyboard layout, while the shortcuts go by
  letter. A key that's both only stretches the badge. So Colemak, where S's place types R, has no
  key for Restart, and a Cyrillic layout has no P, R or M. The buttons serve there.
- Of the shortcuts, only the editor's Undo and Redo repeat while they're held.
- A frame that takes over a quarter of a second counts as a quarter, so a stall slows the game.
- The dotted line shows the badge's next three walls, and turns gold when it ends in a corner. It
  stops where the game will go to sleep, so it's never gold for a corner that you've no time for.
- A corner glows if the badge fits there in some shape once the pop-ups are gone, whether or not it
  can get there. So a custom course can have a glowing corner that's out of reach, as at the end of
  a long slot that's four high.

### Rewinding and aiming

- **Rewind** goes back to the latest bounce before the present tick, or else to the start, and
  pauses. Everything is as it was then, including the time left. At the very start there's nothing
  to rewind, even if there's an aim.
- **Forward** takes back one Rewind, until you resume or restart.
- Each of them goes once for a press, however long it's held. Rewind wakes a game that has gone to
  sleep, and Forward puts it back. Neither works after a corner, or during Show me.
- While your game is paused, each press of a stretch key or button moves an **aim** by one notch,
  and holding adds nothing. The gauge shows the aim beside the badge's shape, and the dotted line
  allows for it.
- On resuming, the badge asks for the notches between its shape and the aim, one on each tick. A
  refused notch isn't asked for again, and presses made meanwhile come afterward. If you pause
  first, the rest remain as the aim, counted from the shape that the badge has then.
- Rewind, Forward, a reload and a new game drop the aim. Opening the help doesn't, and nor does
  leaving and coming back.
- A game is **assisted** once it has been rewound, or has resumed with an aim other than its shape,
  and stays so until it's restarted.

### Screens and stars

- The first screen is open, and your corner on each, assisted or not, opens the next. A screen is
  also open if its own corner has been hit, even if the run before it has been lost.
- Every screen and course has a recorded run. **Show me** plays it, which earns nothing. Par is one
  and a half times that run's bounces, rounded down, plus two.
- Par or better earns three stars, up to twice par earns two, and any other corner earns one. An
  assisted corner earns two at most, on a screen or a course.
- Your best run on each screen becomes a patch of a quilt. It's the one with the most stars, then
  the fewest bounces, and then the unassisted one. Screens marks a best run that was assisted, and
  runs that were saved before there was a Rewind are unassisted.

### Courses and links

- A course is a desktop together with a run that solves it, and its link holds both. A link can hold
  a copy of any screen's desktop, but its corner adds nothing to your progress.
- **Surprise me** makes up a desktop, and offers it once the solver's run has solved it.
- **Copy link** changes neither the game, the page nor the address. If the browser refuses the
  clipboard, the page says so, and shows the whole link to select and copy until you dismiss it.

### The editor

- There's one draft. You drag a piece or move it with the arrows, and resize a window by its handle
  or with Shift and the arrows. Any change to the draft ends a drag at once, and the board shows the
  draft as it now is.
- The arrows move only the selected piece. It stays selected through Undo and Redo for as long as
  it's there, but another tab's edit leaves no window selected. Once the selected window has gone,
  the arrows move nothing until you select a piece, by pointer or by Tab.
- **Edit a copy**, in Screens, replaces the draft with a course's desktop. It asks first if you
  haven't kept the draft, or if the draft's remembered run isn't kept under any name.
- Undo reaches any earlier draft, even a replaced one, however many steps came after. That lasts
  until you close or reload the page, or edit in another tab, whose work Undo mustn't erase.
- **Solve it** plays the draft as a trial, and the editor remembers one run, from the moment of a
  trial's corner. Another trial's corner replaces that run if it's on a different desktop, or has
  fewer bounces. Corners on screens and courses leave it alone.
- Two desktops are the same if their windows and the badge's start are, whatever their names, and
  whatever order the windows were added in.
- An assisted corner in a trial counts as any other. The remembered run, par and links go by
  bounces, and carry no mark.
- While the draft is the desktop that the run solved, the editor says so, and offers **Keep
  course**, or **Copy link** if that run is kept under that name.
- Keep course, there or at a trial's ending, keeps the remembered run under the name that the draft
  has now, which has to be one that Solve it accepts. It never changes a course that's kept. If
  another tab has since solved a different desktop, a trial's ending keeps its own run.

### Leaving and coming back

Progress, courses, the draft and its run are kept in the browser's storage. Each tab has one game of
its own at a time. That game is **under way** from its start until it's over or restarted, whether
it's running or paused. Show me's recorded run is never under way.

- Show me, Solve it, Surprise me and opening a link, also by Back, begin a new game with no
  question. But the link of the course that's already open leaves its game as it is.
- A patch in Screens returns to its screen's or course's game if that's under way, just as Play
  does, even if the game began from the course's link. Restart is then the way to begin afresh.
  Otherwise a patch opens at its start.
- **A reload brings back a game only if it's under way,** on a screen, a trial or any course. It's
  the game that was on the screen, however you got there. It comes back paused, on the tick where it
  was left, with the same badge, pop-ups, bounces, weave and time left, and goes on as any paused
  game does. There's nothing to go forward to. It's assisted exactly if it was before, even if it
  was rewound to its very start.
- The reload has to be of the playing page. A reload of any other, such as Screens or Make, drops
  the game. The game is also dropped, with no error, if what's saved is damaged, if the browser
  couldn't save its latest tick, or if the saved runs don't open its screen.
- When no game comes back, the playing page has that tab's trial, random desktop or kept course,
  waiting at its start, if the browser could save it. A link comes back for as long as it's in the
  address. After any other reload, play goes on from the first unsolved screen.
- **Back from a link shows the paused game only if the browser kept that page.** That can happen
  when the link loaded the page anew, as one with `?from=chat` before its `#` does. After Back or
  Forward to a kept page, a reload comes back to that page's game, whatever was played in the tab
  meanwhile. In every other case, the link's game has taken the paused one's place.

## What is proved

These hold for every desktop and every run of moves, both in play and in a replay.

Apart from "Keys, links and the draft", the proofs cover the rules and not the page around them.
What the page draws, what it hands to the rules, and what it saves and when, are only tested. And
someone who edits the browser's storage can put a solving run there, or change a game's moves or its
mark of being assisted.

**The badge** (flight.stet, laws.stet, game.stet). It steps, stretches, turns, closes pop-ups and
scores exactly as "The badge" says. It's never in a wall, and always has room for its next step. Its
shape changes only by the notch that was asked for, which it takes even against a wall or on the
tick of a bounce. A game is won exactly at a corner, that corner is the one named, and nothing
changes afterward.

**The weave** (weave.stet). A thread covers a step of the grid exactly when the badge has taken that
step.

**Speed, taps and the glow** (pacer.stet, controls.stet, desktop.stet). Ticks fall due at their
rate, with no time gained or lost, on any frame of up to a quarter of a second. The controls hand
over each tap once and in order, and ask for nothing that isn't tapped or held. A corner glows
exactly when its rule says.

**Rewinding and aiming** (attempt.stet, game.stet, forecast.stet)

- After any rewinding and aiming, the badge, the pop-ups, the path, the score and the time left are
  exactly what the remaining moves make them from the start. Those moves are the run that's saved.
- Rewind and Forward go where their rules say, drop the aim, and do nothing after a corner or in a
  recorded run.
- A press while aiming moves the aim one notch within the range, and changes nothing else. The badge
  then asks for each of the aim's notches once, one on each tick.
- If nothing is pressed, the badge lands exactly where the dotted line says, in those shapes. The
  line is gold exactly when it ends in a corner, and the game is then won there.
- A game becomes assisted, and stays so, as its rule says. Aiming alone, or playing without an aim,
  doesn't make it so.

**Screens and stars** (progress.stet, attempt.stet, course.stet)

- The screens that can be played are exactly those that the rules open. Your corner on a screen
  opens the next, and no other new one. No other game opens a screen, and no game shuts one.
- Par and a run's stars are as their rules say.
- After your corner, that screen's best run is as good as this run, and as its best was before. No
  game lowers a screen's stars, and an assisted one never brings them up to three. A run that was
  saved with no mark is unassisted.

**Courses and the remembered run** (course.stet, course_text.stet, remembered_run.stet)

- Every course has been solved. That's checked on every call, by replaying its run, for the twelve
  screens, links, kept courses, saved scores and random desktops. The check is proved to pass
  exactly when the run first hits a corner on its last tick, within the time allowed.
- A course is kept only under a name that the editor accepts, which is also checked on every call.
  With such a name, it's proved to read back from its link or its saved text as the same course.
- Only your corner in a trial changes the remembered run, exactly as its rule says, so it never
  gives way to a worse run on the same desktop.
- The draft counts as solved exactly when it's the same desktop as that run's. The course on offer
  is then that very draft, with that run, which solves it.

**Reloads** (saved_game.stet, bookmark.stet)

- Once it's saved, your unfinished game on an open screen, a course or a trial reads back whole, so
  its corner has the whole run. It's assisted exactly if it was, and has no aim and nothing to go
  forward to. A tab's trial or course reads back too, even with no game under way.
- Whatever was saved, a game that's read back is exactly what its moves make it from the start. It
  isn't over, and isn't on a screen that's shut.
- A recorded run, or a game that's over, is never made into a saved game.

**Keys, links and the draft** (app.stet, commands.stet, sharing.stet, drafting.stet). These are
about the page itself, so they rest on Stet's experimental model of pages.

- No key or click plays a new tick. Only the frame loop does.
- A key that stretches the badge never runs a shortcut as well, and no shortcut but Undo and Redo
  repeats.
- Copying a link never changes the address or what's saved, and never begins, rewinds or resumes a
  game, whatever the browser answers.
- Edit a copy asks first, unless its check finds that nothing would be lost. That check never passes
  a draft that's solved by a remembered run which isn't kept. That it also stops for any other
  unkept draft, and is given the right draft and run, is only tested.
- No two of the draft's windows share an id. Moving, resizing, adding or closing one window leaves
  the others and their ids alone, and a replacement's windows get none of the ids that were there.
  The selection keeps its id until that window has gone. That the page asks about this after every
  change, and that the arrows go by the selection, is only tested.

## What is only tested

- **Drawing.** The weave is read back from the page and the cloth, and compared with the badge's
  path step by step. "Paused" and "Recorded run" neither cover the desktop nor move it at six sizes,
  and "Assisted", Rewind, Forward and the advice on aiming don't at five. A game's hint goes when
  it's over.
- **Playing.** One test plays all twelve screens from the keyboard. Others cover which keys and
  fingers ask for which notch, how a held key repeats, and pausing. They show that the frame loop
  plays the ticks that are due, that a long frame slows the game, that presses aim only during a
  pause, and that later presses wait for the aim's notches. That waiting taps are dropped isn't
  proved either. A script tries a Colemak key in Chromium.
- **Saving and coming back.** Tests cover storage, the saving of a corner's run, and which patch
  returns to which game. They also cover when the game under way is saved or dropped, its JSON,
  which addresses come back to it, and that the badge stays still until you resume. A script reloads
  after Back and Forward.
- **The editor.** Tests cover Undo, and what the buttons offer and keep. Drags and arrows are
  compared with what the player chose, through random edits, Undo, Redo and another tab's changes.
  A script refuses the clipboard, and reads the link that's shown.
- **The rest.** Tests show that each of the twelve recorded runs solves its screen, and that the
  time allowed is ten minutes. They also cover the total of stars, the solver, random desktops, near
  misses and the threads' colors.

The sound is run by a test, but nothing checks what it sounds like, or how the animations look.

## Known limits

- Stet's pages are experimental, and this one has been tried only in Chromium.
- Pause, Rewind and Restart ignore a second finger while a pad, Tall or Wide, is held.
- At 568 by 320, the desktop and the pads can't be seen together. On a touch screen under 355 wide,
  How to play runs off the side.
- With storage full, Keep course says that the course is under Screens, beside the notice that it
  couldn't be saved. It's gone after a reload.
- Screens takes seconds to draw when the best runs are minutes long.

## A guide to the code

The page begins at site/src/app.stet, and the rest of site/src is in three layers.

- **rules/** has plain types and functions, with their claims. Begin at flight.stet, game.stet and
  course.stet. The longer lemmas are in rules/proofs/, which no build runs. laws.stet, the spec
  functions and the tests' plain models are kept apart from the code that they check, so that one
  slip can't change both.
- **state/** has the page's vars, the keys, storage and sound. play.stet runs the game,
  reloading.stet saves it and decides what a reload opens, and draft.stet holds the editor's draft.
- **views/** has the markup, with a style sheet beside each file that needs one.

Tests are filed by subject, in .tests files beside the code, and what they share is in
helpers.tests. The scripts in test/ drive Chromium for what a page test can't do.

The page uses Stet's look, icons, dialog, toasts, menus, tooltips, shortcuts and undo. It leaves out
tabs, since its three sections are links that Back should follow. It also leaves out extra/sortable
and extra/gestures, which reorder lists and pan canvases, since the editor places things on a fixed
grid. Rewind replays the run, since undo would keep a whole copy of the game for each bounce. A
tab's game and bookmark are written straight to storage, since a slot leaves an older save in place
when there's no room for the latest.
