// The buttons that start and stop a game, and that lead on from it.
import icons { Icon }
import ../rules/catalog { levels }
import ../state/play
import ./cloth

pub view Transport() {
  <div class="keys">
    if play.phase != :over {
      <DuringPlay/>
    } else if play.is_watching {
      <AfterWatching/>
    } else {
      <AfterPlay/>
    }
  </div>
}

view DuringPlay() {
  if not play.is_watching {
    <button
      class="key"
      on.click={
        play.watch()
        Window.focus("go")
      }
    >
      <Icon name={icons.eye}/>"Show me"
    </button>
  }
  <button
    class="key"
    on.click={
      play.restart()
      Window.focus("go")
    }
  >
    <Icon name={icons.rotate_ccw}/>
    if play.is_watching { "My turn" } else { "Restart" }
  </button>
  <button class="key go" id="go" autofocus on.click={play.toggle()}>
    <Icon name={if play.phase == :running { icons.pause } else { icons.play }}/>
    match play.phase {
      :running => "Pause"
      :paused => "Resume"
      else => "Start"
    }
  </button>
}

view AfterWatching() {
  <button class="key" on.click={play.watch()}><Icon name={icons.eye}/>"Watch again"</button>
  <button class="key go" autofocus on.click={play.restart()}>"My turn"</button>
}

view AfterPlay() {
  live has_next = play.game.is_won() and play.level_index + 1 < levels.size

  <button class="key" on.click={cloth.download("cloth", play.level.course.desktop.name)}>
    <Icon name={icons.download}/>"Save pattern"
  </button>
  <button class="key" class.go={not @has_next} autofocus={not @has_next} on.click={play.restart()}>
    <Icon name={icons.rotate_ccw}/>"Play again"
  </button>
  if @has_next {
    <button class="key go" autofocus on.click={play.open_level(play.level_index + 1)}>
      "Next screen"<Icon name={icons.arrow_right}/>
    </button>
  }
}
