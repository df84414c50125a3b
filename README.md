# Hit the Corner

A screensaver badge bounces round a desktop and never changes speed. You stretch it wide or tall, so
that it meets each wall earlier or later, until it lands exactly in a corner. Its whole path stays
behind as a weave, which is then mirrored into a cloth that you can save.

It's a page of HTML and SVG with no server, written in Stet. Stet's pages are experimental, and this
one has been tried only in Chromium.

    stet run --watch    # serves it at http://127.0.0.1:8080
    stet test           # runs the tests
    stet prove          # proves the claims
    stet release        # writes the site to site/dist, which works from any folder of a host

## Playing

| To | Press |
|-|-|
| Go wide and flat | ← → A D, or the Wide button |
| Go tall and thin | ↑ ↓ W S, or the Tall button |
| Pause, restart, mute or get help | P, R, M or ? |

A tap is one notch, a held key repeats, and the badge keeps its shape when you let go. The dotted
line shows its next three walls, and turns gold when it ends in a corner. Windows are walls, and a
pop-up closes when it's bumped.

- **Screens** has twelve desktops, each opened by a corner on the one before. Par or better earns
  three stars, and up to twice par earns two. Your best run on each becomes a patch of a quilt.
- **Show me** plays a course's recorded run, which earns nothing. Par is one and a half times that
  run's bounces, rounded down, plus two.
- **Make** is an editor. Drag a piece or move it with the arrow keys, and resize a window by its
  handle or with Shift and the arrows. Once you've solved your desktop, you can keep it and copy a
  link that holds both the desktop and your run.
- **Surprise me** makes up a desktop, and offers it once the solver's run has solved it.

Progress, courses and the draft are kept in the browser's storage.

## Where the brief was open

- The two walls of a corner are the screen's own. A nook made by a window just sends the badge back,
  as the very tip of a window does.
- A tick is a step, then a stretch, then a bounce. A stretch is refused if it would wedge the badge,
  as well as if it would push into a wall.
- After ten minutes without a corner the screen goes to sleep, and that game is over.

## The rules, and how they're kept

These are **proved**, for every desktop and everything that a player can press.

- On each tick the badge moves exactly one step across and one step up or down, and it always has
  room for the next.
- No part of it is ever inside a window or off the screen.
- Its shape changes only by the notch that was asked for, and does change if it has room to carry on
  in that shape.
- It turns exactly when something is in its way.
- A game is won exactly when the badge touches two of the screen's walls on the same tick, and
  nothing changes after that.
- A window closes exactly when it's a pop-up that's in the badge's way.
- Each bounce is counted and added to the path, and nothing is taken from the path.

**Every course has been solved.** That's checked on every call: the one function that makes a
`Course` replays its run, and it's proved to give a course exactly when the run ends in a corner.
The twelve screens, links, saved courses, saved scores and random desktops all come through it.

These are **only tested**: the badge's size at each notch, and the test for two rectangles
overlapping, which the claims take as given; which way the badge leaves a wall, and which corner is
named; that there are 20 ticks a second at any usual frame rate; how keys and fingers become
notches; the replay loop and the text of runs and links; par, stars and unlocking; the editor, the
solver and the guide; and all that's drawn, including the weave. One page test plays all twelve
screens from the keyboard. The sound is run by a test, but nothing checks what it sounds like, or
how the animations look.

## The code

| In site/src | Is |
|-|-|
| rules/ | Plain types and functions, with the claims. Begin at flight.stet, game.stet and course.stet |
| state/ | The page's vars, the frame loop, the keys, storage and sound |
| views/ | The markup, with a style sheet beside each file that needs one |

It uses Stet's look, icons, dialog, toasts, menus, tooltips, shortcuts and undo. It leaves out tabs,
since its three sections are links that Back should follow. It also leaves out extra/sortable and
extra/gestures, which reorder lists and pan canvases, since the editor places things on a fixed grid.
