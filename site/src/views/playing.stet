// The screen on which a game is played.
import icons { Icon }
import ../rules/dye { Dye }
import ../state/play
import ./guide { Guide }
import ./monitor { Marquee, Monitor }
import ./pads { Pads }
import ./screen { Logo, Scenery, Screen }
import ./threads { Weave }

pub view Playing() {
  live desktop = play.level.course.desktop

  <main class="console">
    <Marquee eyebrow="Screen 1 of 12" title={@desktop.name}>
      <dl class="score">
        <div><dt>"Bounces"</dt><dd id="bounces">{play.game.bounces}</dd></div>
        <div><dt>"Par"</dt><dd id="par">{play.level.course.par()}</dd></div>
      </dl>
    </Marquee>
    <Monitor>
      <Screen role="img" aria-label="The desktop">
        <g class="backdrop"><Weave game={play.game}/></g>
        <Scenery windows={play.game.flight.windows}/>
        if not play.game.is_over() { <Guide flight={play.game.flight}/> }
        <Logo
          badge={play.game.flight.badge}
          dye={Dye.after(play.game.bounces)}
          progress={play.pacer.progress}
        />
      </Screen>
      view chin() {
        <Pads/>
        <Transport/>
      }
    </Monitor>
    <p class="hint">{play.level.hint}</p>
  </main>
}

view Transport() {
  <div class="keys">
    <button
      class="key go"
      id="go"
      autofocus
      disabled={play.phase == :over}
      on.click={play.toggle()}
    >
      match play.phase {
        :ready | :over => { <Icon name={icons.play}/> "Start" }
        :running => { <Icon name={icons.pause}/> "Pause" }
        :paused => { <Icon name={icons.play}/> "Resume" }
      }
    </button>
    <button class="key" on.click={play.restart()}><Icon name={icons.rotate_ccw}/>"Restart"</button>
  </div>
}
