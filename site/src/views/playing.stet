// The screen on which a game is played.
import ../rules/dye { Dye }
import ../state/play
import ./ending { Ending }
import ./guide { Guide }
import ./monitor { Marquee, Monitor }
import ./pads { Pads }
import ./rewinding { Rewinding }
import ./screen { Logo, Scenery, Screen }
import ./sparks { Sparks }
import ./threads { Weave }
import ./transport { Transport }

pub view Playing() {
  live desktop = play.stage.desktop()
  live caption = match play.phase {
    :paused => "Paused"
    :running if play.is_watching => "Recorded run"
    else => ""
  }

  <main class="console">
    <Marquee eyebrow={play.stage.label()} title={@desktop.name}>
      <dl class="score">
        <div><dt>"Bounces"</dt><dd id="bounces">{play.game.bounces}</dd></div>
        if play.course is some(course) { <div><dt>"Par"</dt><dd>{course.par()}</dd></div> }
      </dl>
    </Marquee>
    <Monitor caption={@caption} mark={if play.is_assisted { "Assisted" } else { "" }}>
      <Screen role="img" aria-label="The desktop">
        <g class="backdrop"><Weave game={play.game}/></g>
        <Scenery windows={play.game.flight.windows}/>
        if not play.game.is_over() {
          <Guide
            flight={play.game.flight}
            notches={play.notches}
            ticks_left={play.game.ticks_left()}
          />
        }
        <Logo
          badge={play.game.flight.badge}
          dye={Dye.after(play.game.bounces)}
          progress={play.pacer.progress}
        />
        <Sparks/>
      </Screen>
      if play.phase == :over { <Ending/> }
      view chin() {
        <Pads/>
        if not play.game.is_won() { <Rewinding/> }
        <Transport/>
      }
    </Monitor>
    <div class="advice">
      if play.phase == :paused and not play.is_watching {
        <p class="how-to-aim">"Tap Tall, Wide or the arrows to aim. Then press Resume or P."</p>
      }
      if play.phase != :over { <p class="hint">{play.stage.hint()}</p> }
    </div>
  </main>
}
