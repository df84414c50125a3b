// The screen on which a course is made.
import icons { Icon }
import widgets/menus
import ../rules/desktop { App, max_name_length, max_windows }
import ../state/draft
import ../state/play
import ./drawing_board { DrawingBoard }
import ./keeping { KeepOrShare }
import ./monitor { Marquee, Monitor }

pub view Editor() {
  <main class="console">
    <Marquee eyebrow="Course editor" title="Make a mess">
      <input
        aria-label="Course name"
        placeholder="Course name"
        maxlength={max_name_length}
        value={draft.desktop.name}
        on.input={draft.rename(value)}
      />
    </Marquee>
    <Monitor>
      <DrawingBoard/>
      view chin() {
        <Tools/>
        <button
          class="key go"
          disabled={draft.problem is not none}
          on.click={play.open(:trial(draft.desktop))}
        >
          <Icon name={icons.play}/>"Solve it"
        </button>
      }
    </Monitor>
    <div class="standing">
      <p class="hint" role="status">
        if draft.solved is some(course) {
          "Solved in {course.solution.bounces.with_noun("bounce", "bounces")}. "
        } else if draft.problem is none {
          "Drag the windows and the badge. A course can be kept once you've hit one of its corners."
        }
        if draft.problem is some(problem) { <span class="problem">{problem.advice}</span> }
      </p>
      if draft.solved is some(course) { <KeepOrShare course={course}/> }
    </div>
  </main>
}

view Tools() {
  <div class="keys">
    <menus.Menu class="key" disabled={draft.desktop.windows.size == max_windows}>
      view label() { <Icon name={icons.plus}/> "Add window" }
      for app in App.all {
        <menus.MenuItem on.click={draft.add(app)}>{app.title}</menus.MenuItem>
      }
    </menus.Menu>
    <button
      class="key"
      disabled={draft.selected is not some(:window(_))}
      on.click={draft.remove_selected()}
    >
      <Icon name={icons.x}/>"Close window"
    </button>
    <button class="key" on.click={draft.change(it => it.turn_badge())}>
      <Icon name={icons.rotate_cw}/>"Turn badge"
    </button>
    <button
      class="key icon"
      aria-label="Undo"
      disabled={not draft.can_undo}
      on.click={draft.step_back()}
    >
      <Icon name={icons.undo_2}/>
    </button>
    <button
      class="key icon"
      aria-label="Redo"
      disabled={not draft.can_redo}
      on.click={draft.step_forward()}
    >
      <Icon name={icons.redo_2}/>
    </button>
  </div>
}
