// The desktop that's in the editor. Each change is saved at once, and can be undone.
import storage
import extra/undo
import ../rules/desktop { App, Desktop }
import ../rules/drafting { Piece }

live saved =
  storage.slot("hit-the-corner-draft", drafting.first_draft(), on.outside_change: forget())

pub live desktop = @saved.value
pub live problem = drafting.problem(@desktop)

pub var history = undo.History<Desktop>.new()
pub var selected: Piece? = none

// Undo mustn't erase what another tab has done, and the selected window may have gone.
fn forget() {
  @history.clear()
  @selected = none
}

pub fn select(piece: Piece?) { @selected = piece }

// Typing a name isn't a step to undo, since the field has an undo of its own.
pub fn rename(name: Str) { @saved.set(Desktop { ..@desktop, name }) }

pub fn change(make_change: fn(edit Desktop)) {
  var changed = copy @desktop
  make_change(edit changed)
  if changed == @desktop { return }
  @history.record(@desktop)
  @saved.set(changed)
}

pub fn add(app: App) {
  change(it => drafting.add(edit it, app))
  @selected = :window(@desktop.windows.size - 1)
}

pub fn remove_selected() {
  :window(index) = (@selected else return) else return
  @selected = none
  change(it => _ = it.windows.remove(index))
}

pub fn step_back() {
  var restored = copy @desktop
  if @history.undo(edit restored) { restore(restored) }
}

pub fn step_forward() {
  var restored = copy @desktop
  if @history.redo(edit restored) { restore(restored) }
}

fn restore(restored: Desktop) {
  @selected = none
  @saved.set(Desktop { ..restored, name: @desktop.name })
}

// The draft that this replaces is one Undo away.
pub fn start_from(other: Desktop) {
  @selected = none
  change(it => it = other)
}
