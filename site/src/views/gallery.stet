// The twelve screens, and the player's own courses. Each screen that's solved shows the cloth of
// its best run, so they add up to a quilt.
import icons { Icon }
import widgets/dialog
import widgets/toasts
import ../rules/catalog { levels }
import ../rules/course { Course }
import ../rules/course_text
import ../rules/desktop { Desktop }
import ../rules/drafting
import ../rules/progress
import ../state/draft
import ../state/library
import ../state/place
import ../state/play
import ../state/sharing
import ./cloth { Cloth }
import ./monitor { Marquee }
import ./screen { Logo, Scenery, Screen }
import ./stars { Stars }

pub view Gallery() {
  live solved = library.bests.count(best => best is not none)

  <main class="gallery">
    <Marquee eyebrow="{@solved} of {levels.size} corners hit" title="Your quilt">
      <p class="total">"{progress.total_stars(library.bests)} of {3 * levels.size} stars"</p>
    </Marquee>
    <ul class="quilt">
      for index in 0..levels.size { <Patch index={index}/> }
    </ul>
    <Shelf/>
  </main>
}

view Shelf() {
  <section tabindex="-1">
    <header>
      <h2>"Your own courses"</h2>
      <button disabled={play.open_surprise.running} on.click={play.open_surprise()}>
        <Icon name={icons.dices}/>"Surprise me"
      </button>
      <a class="button" href="#make"><Icon name={icons.plus}/>"Make a course"</a>
    </header>
    if library.courses.is_empty() {
      <p class="nothing">
        "None yet. Solve a desktop of your own, or a random one, and send the link to a friend."
      </p>
    }
    <ul class="quilt shelf">
      for course in library.courses key course_text.write(course) { <Kept course={course}/> }
    </ul>
  </section>
}

view Kept(course: Course) {
  live name = course.desktop.name

  <li>
    <button
      class="plain patch"
      aria-label="Play {@name}"
      on.click={play.open_patch(:custom(course))}
    >
      <Thumbnail desktop={course.desktop}/>
    </button>
    <h2>{@name}</h2>
    <p>
      "Par {course.par()}"
      <span class="actions">
        <button
          class="ghost icon small"
          aria-label="Copy the link to {@name}"
          data-tip="Copy link"
          on.click={sharing.copy_link(course)}
        >
          <Icon name={icons.link}/>
        </button>
        <button
          class="ghost icon small"
          aria-label="Edit a copy of {@name}"
          data-tip="Edit a copy"
          on.click={edit_copy(course)}
        >
          <Icon name={icons.pencil}/>
        </button>
        <button
          class="ghost icon small"
          aria-label="Delete {@name}"
          data-tip="Delete"
          on.click={discard(course)}
        >
          <Icon name={icons.trash_2}/>
        </button>
      </span>
    </p>
  </li>
}

action edit_copy(course: Course) {
  skip if running

  if not drafting.is_spare(draft.desktop, library.remembered, library.courses) {
    is_agreed = await dialog.confirm(
      "Replace your draft?",
      detail: "The desktop in the editor, or your run on it, hasn't been kept. Undo can bring the draft back, but only until you close or reload this page, or edit in another tab.",
      accept: "Replace",
      is_destructive: true,
    )

    if not is_agreed { return }
  }

  draft.start_from(course.desktop)
  place.go(:make)
}

action discard(course: Course) {
  overlap if running

  library.discard(course)
  if await toasts.show_with_button("Deleted “{course.desktop.name}”.", "Undo") {
    library.keep(course)
  }
}

view Patch(index: Int) {
  live course = levels[index].course()
  live unlocked = progress.unlocked(library.bests, index)
  live is_unlocked = @unlocked is not none

  <li>
    <button
      class="plain patch"
      aria-label="Play {@course.desktop.name}"
      disabled={not @is_unlocked}
      on.click={if @unlocked is some(level) { play.open_patch(:level(level)) }}
    >
      if library.bests[index] is some(best) {
        <Cloth game={best.course.solution} number={index + 1} aria-hidden="true"/>
      } else {
        <Thumbnail desktop={@course.desktop}/>
      }
      if not @is_unlocked { <span class="lock"><Icon name={icons.lock}/></span> }
    </button>
    <h2><span class="ordinal">{index + 1}</span>" {@course.desktop.name}"</h2>
    <p>
      if library.bests[index] is some(best) {
        "Best {best.bounces()}, par {@course.par()}"
        <Stars earned={best.stars(levels[index])}/>
      } else if @is_unlocked {
        "Par {@course.par()}"
      } else {
        "Opens after screen {index}"
      }
    </p>
    if library.bests[index] is some(best) and best.is_assisted {
      <p class="assisted">"Assisted"</p>
    }
  </li>
}

view Thumbnail(desktop: Desktop) {
  <Screen aria-hidden="true">
    <Scenery windows={desktop.windows}/>
    <Logo badge={desktop.start} dye={:cyan}/>
  </Screen>
}
