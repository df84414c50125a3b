// The buttons that start and stop a game, and that lead on from it.
import icons { Icon }
import ../rules/course { Course }
import ../state/draft
import ../state/pause_button
import ../state/place
import ../state/play
import ./cloth
import ./keeping { KeepOrShare }

pub view Transport() {
  <div class="keys">
    if play.phase != :over {
      <DuringPlay/>
    } else if play.is_watching {
      <AfterWatching/>
    } else {
      <AfterPlay/>
    }
  </div>
}

view DuringPlay() {
  if play.stage is :trial(_) {
    <button class="key" on.click={place.go(:make)}><Icon name={icons.pencil_ruler}/>"Edit"</button>
  } else if not play.is_watching {
    <button
      class="key"
      on.click={
        play.watch()
        pause_button.focus()
      }
    >
      <Icon name={icons.eye}/>"Show me"
    </button>
  }
  <button
    class="key"
    on.click={
      play.restart()
      pause_button.focus()
    }
  >
    <Icon name={icons.rotate_ccw}/>
    if play.is_watching { "My turn" } else { "Restart" }
  </button>
  <button class="key go" id={pause_button.id} autofocus on.click={play.toggle()}>
    <Icon name={if play.phase == :running { icons.pause } else { icons.play }}/>
    match play.phase {
      :running => "Pause"
      :paused => "Resume"
      else => "Start"
    }
  </button>
}

view AfterWatching() {
  <button class="key" on.click={play.watch()}><Icon name={icons.eye}/>"Watch again"</button>
  <Go on.click={play.restart()}>"My turn"</Go>
}

view AfterPlay() {
  <button class="key" on.click={cloth.download("cloth", play.stage.desktop().name)}>
    <Icon name={icons.download}/>"Save pattern"
  </button>
  <button
    class="key"
    class.go={play.solved is none}
    autofocus={play.solved is none}
    on.click={play.restart()}
  >
    <Icon name={icons.rotate_ccw}/>"Play again"
  </button>
  if play.solved is some(solved) { <Onward solved={solved}/> }
}

// Where a corner leads.
view Onward(solved: Course) {
  match play.stage {
    :level(_) if play.next_stage is some(next) => <Go on.click={play.open(next)}>
      "Next screen"<Icon name={icons.arrow_right}/>
    </Go>
    :level(_) => <Go on.click={place.go(:screens)}>"See your quilt"</Go>
    :custom(course) => {
      <button
        class="key icon"
        aria-label="Surprise me"
        data-tip="Play a random desktop"
        on.click={play.open_surprise()}
      >
        <Icon name={icons.dices}/>
      </button>
      <KeepOrShare course={course} autofocus/>
    }
    :trial(_) => if draft.course_after(solved) is some(course) {
      <KeepOrShare course={course} autofocus/>
    }
  }
}

view Go(children: view(), ...button) {<button class="key go" autofocus ...>children()</button>}
