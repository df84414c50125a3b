import widgets/dialog
import widgets/shortcuts
import ../state/commands

pub view Steps() {
  <ol class="steps">
    <li>
      <b>"Stretch it"</b>
      <span>
        "Hold "
        <kbd>"←"</kbd>
        " or "
        <kbd>"→"</kbd>
        " for wide and flat, "
        <kbd>"↑"</kbd>
        " or "
        <kbd>"↓"</kbd>
        " for tall and thin. There are buttons too."
      </span>
    </li>
    <li>
      <b>"Bend its path"</b>
      <span>"Its speed never changes. Its shape decides when it meets each wall."</span>
    </li>
    <li>
      <b>"Hit the corner"</b>
      <span>"Touch two edges of the screen on the same tick, and the next screen opens."</span>
    </li>
  </ol>
}

pub view Help(on.close) {
  <dialog.Dialog aria-label="How to play" on.close={on.close()}>
    <h2>"How to play"</h2>
    <div class="stacked"><Steps/></div>
    <p>
      "A tap is one notch, and the badge keeps its shape. W, A, S and D work as the arrows do. "
      "The dotted line turns gold when it ends in a corner."
    </p>
    <p>
      "Rewind, or Backspace, goes back a bounce and pauses, even if the screen has gone to sleep. "
      "Forward, or Shift and Backspace, takes that back until you resume."
    </p>
    <p>
      "While you're paused, each tap moves your aim a notch. The gauge shows the aim, and the "
      "dotted line shows where it leads. Resume, and the badge stretches toward it."
    </p>
    <p>
      "Par or better earns three stars, and up to twice par earns two. Once you've rewound, or "
      "resumed with an aim, the game is assisted until you restart. Its corner still opens the "
      "next screen, but earns two stars at most. Screens keeps your run with the most stars."
    </p>
    <shortcuts.Sheet commands={commands.available}/>
    <footer><button class="primary" autofocus on.click={on.close()}>"Got it"</button></footer>
  </dialog.Dialog>
}
