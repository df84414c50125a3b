import site
import ./state/keys
import ./state/place
import ./views/gallery { Gallery }
import ./views/menu_bar { MenuBar }
import ./views/playing { Playing }

const config = site.Config { base: "./" }

view Page() {
  <div class="page dark" on.keydown={keys.key_down(event)} on.keyup={keys.key_up(event)}>
    <MenuBar/>
    match place.current {
      :play => <Playing/>
      :screens => <Gallery/>
    }
  </div>
}
