// The desktop that's in the editor. Each change is saved at once, and can be undone.
import storage
import extra/undo
import ../rules/course { Course }
import ../rules/desktop { App, Desktop }
import ../rules/drafting { Piece }
import ../rules/remembered_run
import ./library

live saved =
  storage.slot("hit-the-corner-draft", drafting.first_draft(), on.outside_change: forget())

pub live desktop = @saved.value
pub live problem = drafting.problem(@desktop)
pub live solved = remembered_run.course_for(@desktop, library.remembered)

// What Keep course keeps after a trial's corner. That's the remembered run, unless another tab has
// since put some other desktop's in its place.
pub fn course_after(corner: Course) -> Course? {
  best = remembered_run.after_corner(library.remembered, corner)
  remembered_run.course_for(Desktop { ..corner.desktop, name: @desktop.name }, best)
}

// The number goes up whenever another draft takes this one's place.
data Version { desktop: Desktop, draft_number: Int }

var draft_number = 0

// No step is forgotten, since the oldest may be the only copy of a draft that was replaced.
var history = undo.History<Version>.new(max_steps: Size.max_items())
live version = Version { desktop: @desktop, draft_number: @draft_number }
pub live can_undo = @history.can_undo()
pub live can_redo = @history.can_redo()

pub var selected: Piece? = none

// Undo mustn't erase what another tab has done, and the selected window may have gone.
fn forget() {
  @history.clear()
  @selected = none
}

pub fn select(piece: Piece?) { @selected = piece }

// Typing a name isn't a step to undo, since the field has an undo of its own.
pub fn rename(name: Str) { @saved.set(Desktop { ..@desktop, name }) }

pub fn change(make_change: fn(edit Desktop)) {
  var changed = copy @desktop
  make_change(edit changed)
  if changed == @desktop { return }
  @history.record(@version)
  @saved.set(changed)
}

pub fn add(app: App) {
  change(it => drafting.add(edit it, app))
  @selected = :window(@desktop.windows.size - 1)
}

pub fn remove_selected() {
  :window(index) = (@selected else return) else return
  @selected = none
  change(it => _ = it.windows.remove(index))
}

pub fn step_back() {
  var restored = copy @version
  if @history.undo(edit restored) { restore(restored) }
}

pub fn step_forward() {
  var restored = copy @version
  if @history.redo(edit restored) { restore(restored) }
}

// A draft keeps the name that was last typed for it.
fn restore(restored: Version) {
  name = if restored.draft_number == @draft_number { @desktop.name } else { restored.desktop.name }
  @saved.set(Desktop { ..restored.desktop, name })
  @draft_number = restored.draft_number
  @selected = none
}

// The draft that this replaces is one Undo away.
pub fn start_from(other: Desktop) {
  @selected = none
  if other == @desktop { return }
  change(it => it = other)
  @draft_number += 1
}
