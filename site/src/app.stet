import ./rules/catalog { levels }
import ./views/screen { Logo, Scenery, Screen }

view Page() {
  <main class="dark">
    for i, level in levels key i {
      desktop = level.course.desktop
      <Screen role="img" aria-label={desktop.name}>
        <Scenery windows={desktop.windows}/>
        <Logo badge={desktop.start} dye={:cyan}/>
      </Screen>
    }
  </main>
}
