// What covers the screen when a game is over: a flash from the corner, and then the cloth.
import ../rules/catalog { levels }
import ../rules/geometry { Corner }
import ../state/play
import ./cloth { Cloth }
import ./stars { Stars }

pub view Ending() {
  live corner = play.game.corner else Corner.top_left

  <div class="ending from-{@corner.name}">
    <div class="loom">
      <Cloth
        id="cloth"
        number={0}
        game={play.game}
        role="img"
        aria-label="The pattern that the badge wove"
      />
    </div>
    if play.game.is_won() { <div class="flash"></div> }
    <div class="verdict" role="status"><Verdict/></div>
  </div>
}

view Verdict() {
  live bounces = play.game.bounces.with_noun("bounce", "bounces")

  if play.is_watching {
    <h2>"That's one way to do it"</h2>
    <p>"The recorded run takes {@bounces}. Now it's your turn."</p>
  } else if play.game.corner is some(corner) {
    <h2>
      if play.stage is :level(level) and level.index == levels.size - 1 {
        "That was the last corner!"
      } else {
        "Perfect corner!"
      }
    </h2>
    if play.course is some(course) {
      <Stars earned={course.stars_for(play.game.bounces, play.is_assisted)}/>
    }
    <p>"{corner.label}, after {@bounces}."</p>
  } else {
    <h2>"The screen went to sleep"</h2>
    <p>"Ten minutes, {@bounces} and no corner."</p>
  }

  // A trial has no stars.
  if play.is_assisted and play.course is not none {
    <p>"Assisted by rewinding or aiming, so no third star."</p>
  }
}
