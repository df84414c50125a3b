// A link that the browser wouldn't copy, for the player to copy by hand.
import browser
import widgets/dialog

// A click outside leaves it open, since that's where a drag across the link may end.
pub view UncopiedLink(link: Str, on.close) {
  <dialog.AlertDialog aria-label="Copy the link yourself" on.close={on.close()}>
    <h2>"Copy the link yourself"</h2>
    <p>"This browser wouldn't copy the link, so here it is."</p>
    <textarea
      aria-label="Link"
      readonly
      autofocus
      rows="5"
      value={link}
      on.mount={element.select()}
    ></textarea>
    <footer><button class="primary" on.click={on.close()}>"Done"</button></footer>
  </dialog.AlertDialog>
}
