import icons { Icon }
import ../state/commands
import ../state/place { Place }
import ../state/sound

pub view MenuBar() {
  <header>
    <a class="brand" href="#welcome" aria-label="Hit the Corner">
      <span class="mark"></span><span class="wide-only">"Hit the Corner"</span>
    </a>
    <nav>
      <Link to={:play}><Icon name={icons.monitor}/>"Play"</Link>
      <Link to={:screens}><Icon name={icons.layout_grid}/>"Screens"</Link>
      <Link to={:make}><Icon name={icons.pencil_ruler}/>"Make"</Link>
    </nav>
    <button
      class="ghost icon"
      aria-label="Sound"
      aria-pressed={not sound.is_muted}
      on.click={sound.toggle()}
    >
      <Icon name={if sound.is_muted { icons.volume_x } else { icons.volume_2 }}/>
    </button>
    <button class="ghost icon" aria-label="How to play" on.click={commands.open_help()}>
      <Icon name={icons.circle_question_mark}/>
    </button>
  </header>
}

view Link(to: Place, children: view()) {
  <a href="#{to.name}" aria-current={if place.current == to { "page" }}>
    children()
  </a>
}
