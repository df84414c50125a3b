// The buttons that start and stop a game, and that lead on from it.
import icons { Icon }
import ../rules/course { Course }
import ../state/place
import ../state/play
import ../state/sharing
import ./cloth

pub view Transport() {
  <div class="keys">
    if play.phase != :over {
      <DuringPlay/>
    } else if play.is_watching {
      <AfterWatching/>
    } else {
      <AfterPlay/>
    }
  </div>
}

view DuringPlay() {
  if not play.is_watching {
    <button
      class="key"
      on.click={
        play.watch()
        Window.focus("go")
      }
    >
      <Icon name={icons.eye}/>"Show me"
    </button>
  }
  <button
    class="key"
    on.click={
      play.restart()
      Window.focus("go")
    }
  >
    <Icon name={icons.rotate_ccw}/>
    if play.is_watching { "My turn" } else { "Restart" }
  </button>
  <button class="key go" id="go" autofocus on.click={play.toggle()}>
    <Icon name={if play.phase == :running { icons.pause } else { icons.play }}/>
    match play.phase {
      :running => "Pause"
      :paused => "Resume"
      else => "Start"
    }
  </button>
}

view AfterWatching() {
  <button class="key" on.click={play.watch()}><Icon name={icons.eye}/>"Watch again"</button>
  <button class="key go" autofocus on.click={play.restart()}>"My turn"</button>
}

view AfterPlay() {
  <button class="key" on.click={cloth.download("cloth", play.stage.desktop().name)}>
    <Icon name={icons.download}/>"Save pattern"
  </button>
  <button
    class="key"
    class.go={play.solved is none}
    autofocus={play.solved is none}
    on.click={play.restart()}
  >
    <Icon name={icons.rotate_ccw}/>"Play again"
  </button>
  if play.solved is some(solved) { <Onward solved={solved}/> }
}

// Where a corner leads.
view Onward(solved: Course) {
  if play.stage.next() is some(next) {
    <button class="key go" autofocus on.click={play.open(next)}>
      "Next screen"<Icon name={icons.arrow_right}/>
    </button>
  } else if play.stage is :custom(course) {
    <button class="key go" autofocus on.click={sharing.copy_link(course)}>
      <Icon name={icons.link}/>"Copy link"
    </button>
  } else {
    <button class="key go" autofocus on.click={place.go(:screens)}>"See your quilt"</button>
  }
}
