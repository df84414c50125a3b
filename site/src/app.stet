import site
import ./state/keys
import ./views/playing { Playing }

const config = site.Config { base: "./" }

view Page() {
  <div class="page dark" on.keydown={keys.key_down(event)} on.keyup={keys.key_up(event)}>
    <Playing/>
  </div>
}
