import site
import widgets/dialog
import widgets/toasts
import widgets/tooltips
import ./rules/attempt { Attempt }
import ./rules/drafting
import ./state/commands
import ./state/draft
import ./state/keys
import ./state/place
import ./state/play
import ./state/sharing
import ./views/editor { Editor }
import ./views/gallery { Gallery }
import ./views/help { Help }
import ./views/menu_bar { MenuBar }
import ./views/playing { Playing }
import ./views/uncopied_link { UncopiedLink }
import ./views/welcome { Welcome }

const config = site.Config { base: "./" }

// No key or click plays a new tick. Only the frame loop does, at the pacer's rate.
claim never uses Attempt.tick except [play.fly]

// The player's draft is replaced only if that loses nothing, or if they've agreed to it.
claim before draft.start_from(_) {
  drafting.is_spare returned true or dialog.confirm returned true
}

task open_links {
  restart on place.linked_course

  if place.linked_course is some(code) { sharing.follow_link(code) }
}

fn key_down(event: KeyEvent) {
  // A key that stretches the badge is never a shortcut too, whatever letter it types.
  claim if play.press called { commands.carry_out never called }

  if not keys.key_down(event) { commands.key_down(event) }
}

view Page() {
  <div class="page dark" on.keydown={key_down(event)} on.keyup={keys.key_up(event)}>
    <MenuBar/>
    match place.current {
      :welcome => <Welcome/>
      :play => <Playing/>
      :screens => <Gallery/>
      :make => <Editor/>
    }
    if commands.is_help_open { <Help on.close={commands.close_help()}/> }
    if sharing.uncopied_link is some(link) {
      <UncopiedLink link={link} on.close={sharing.dismiss_link()}/>
    }
    <dialog.ConfirmDialog/>
    <toasts.ToastList/>
    <tooltips.Tooltips/>
  </div>
}
