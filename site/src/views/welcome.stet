// The first page, on which the screensaver bounces off its own title.
import icons { Icon }
import ../rules/dye { Dye }
import ../rules/geometry { screen_height, screen_width }
import ../rules/pacer { Pacer }
import ../rules/screensaver { Screensaver, title_window }
import ../state/place
import ./help { Steps }
import ./monitor { Monitor }
import ./screen { Logo, Scenery, Screen }
import ./threads { Weave }

pub view Welcome() {
  var saver = Screensaver()
  var pacer = Pacer()

  task drift {
    if Window.matches_media("(prefers-reduced-motion: reduce)") { return }

    var last_frame = await Window.next_frame()
    loop {
      now = await Window.next_frame()
      for _ in 0..@pacer.advance(now - last_frame) { @saver.tick() }
      last_frame = now
    }
  }

  <main class="console welcome">
    <Monitor>
      <Screen role="img" aria-label="A badge bounces round the screen, weaving colored threads">
        <g opacity="0.7"><Weave game={@saver.game}/></g>
        <Scenery windows={[]}/>
        <Logo
          badge={@saver.game.flight.badge}
          dye={Dye.after(@saver.game.bounces)}
          progress={@pacer.progress}
        />
      </Screen>
      <Title/>
      view chin() { <Steps/> }
    </Monitor>
  </main>
}

fn percent(length: Int, whole: Int) -> F64 { 100.0 * F64(length) / F64(whole) }

view Title() {
  frame = title_window.frame

  <div
    class="title"
    style.left="{percent(frame.left, screen_width)}%"
    style.top="{percent(frame.top, screen_height)}%"
    style.width="{percent(frame.width(), screen_width)}%"
    style.height="{percent(frame.height(), screen_height)}%"
  >
    <div class="bar" aria-hidden="true">"Screensaver"</div>
    <h1>"Hit the Corner"</h1>
    <p>"You've waited long enough. This time you can help."</p>
    <button class="key go" autofocus on.click={place.go(:play)}>
      <Icon name={icons.play}/>"Start playing"
    </button>
  </div>
}
