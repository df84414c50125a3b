// The keyboard's shortcuts, apart from the keys that are held to stretch the badge.
import widgets/shortcuts { Command }
import ./draft
import ./place
import ./play
import ./sound

pub type Order = pause | restart | rewind | forward | undo | redo | close_window | sound | help

pub var is_help_open = false
var listener = shortcuts.Listener()

pub live available = commands_at(place.current)
  + [command(:sound, "Sound on or off", "m"), command(:help, "How to play", "?")]

fn command(id: Order, label: Str, keys: shortcuts.Keys) -> Command<Order> {
  Command { id, label, keys }
}

fn commands_at(current: place.Place) -> List<Command<Order>> {
  match current {
    :play => [
      command(:pause, "Pause or resume", "p"),
      command(:restart, "Restart", "r"),
      command(:rewind, "Rewind to a bounce", "backspace"),
      command(:forward, "Take back a Rewind", "shift+backspace"),
    ]
    :make => [
      command(:undo, "Undo", "mod+z"),
      command(:redo, "Redo", "mod+shift+z"),
      command(:close_window, "Close the selected window", "delete"),
    ]
    :welcome | :screens => []
  }
}

pub fn key_down(event: KeyEvent) {
  // Holding a key down goes further back or forward in the editor, and does nothing else twice.
  claim before carry_out(order) { not event.repeat or order is :undo | :redo }

  order = @listener.press(event, @available) else return
  if not event.repeat or order is :undo | :redo { carry_out(order) }
}

fn carry_out(order: Order) {
  match order {
    :pause => play.toggle()
    :restart => play.restart()
    :rewind => play.rewind()
    :forward => play.forward()
    :undo => draft.step_back()
    :redo => draft.step_forward()
    :close_window => draft.remove_selected()
    :sound => sound.toggle()
    :help => open_help()
  }
}

pub fn open_help() {
  play.pause()
  @is_help_open = true
}

pub fn close_help() { @is_help_open = false }
