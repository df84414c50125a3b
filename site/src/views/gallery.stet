// The twelve screens. Each one that's solved shows the cloth of its best run, so they add up to a
// quilt.
import icons { Icon }
import ../rules/catalog { levels }
import ../rules/desktop { Desktop }
import ../rules/progress
import ../state/library
import ../state/play
import ./cloth { Cloth }
import ./monitor { Marquee }
import ./screen { Logo, Scenery, Screen }
import ./stars { Stars }

pub view Gallery() {
  live solved = library.bests.count(best => best is not none)

  <main class="gallery">
    <Marquee eyebrow="{@solved} of {levels.size} corners hit" title="Your quilt">
      <p class="total">"{progress.total_stars(library.bests)} of {3 * levels.size} stars"</p>
    </Marquee>
    <ul class="quilt">
      for index in 0..levels.size { <Patch index={index}/> }
    </ul>
  </main>
}

view Patch(index: Int) {
  live course = levels[index].course
  live is_unlocked = progress.is_unlocked(library.bests, index)

  <li>
    <button
      class="plain patch"
      aria-label="Play {@course.desktop.name}"
      disabled={not @is_unlocked}
      on.click={play.open(:level(index))}
    >
      if library.bests[index] is some(best) {
        <Cloth game={best.solution} number={index + 1} aria-hidden="true"/>
      } else {
        <Thumbnail desktop={@course.desktop}/>
      }
      if not @is_unlocked { <span class="lock"><Icon name={icons.lock}/></span> }
    </button>
    <h2><span class="ordinal">{index + 1}</span>" {@course.desktop.name}"</h2>
    <p>
      if library.bests[index] is some(best) {
        "Best {best.solution.bounces}, par {@course.par()}"
        <Stars earned={@course.stars_for(best.solution.bounces)}/>
      } else if @is_unlocked {
        "Par {@course.par()}"
      } else {
        "Opens after screen {index}"
      }
    </p>
  </li>
}

view Thumbnail(desktop: Desktop) {
  <Screen aria-hidden="true">
    <Scenery windows={desktop.windows}/>
    <Logo badge={desktop.start} dye={:cyan}/>
  </Screen>
}
