// The desktop that's in the editor. Each change is saved at once, and can be undone.
import storage
import extra/undo
import ../rules/course { Course }
import ../rules/desktop { App, Desktop }
import ../rules/drafting { Draft, Piece }
import ../rules/remembered_run
import ./library

live saved = storage.slot(
  "hit-the-corner-draft",
  drafting.first_draft(),
  on.outside_change: take_other_tabs_edit(),
)

pub var current = Draft(@saved.value)
pub live desktop = @current.desktop()

tested claim @desktop == @saved.value

pub live problem = drafting.problem(@desktop)
pub live solved = remembered_run.course_for(@desktop, library.remembered)

// What Keep course keeps after a trial's corner. That's the remembered run, unless another tab has
// since put some other desktop's in its place.
pub fn course_after(corner: Course) -> Course? {
  best = remembered_run.after_corner(library.remembered, corner)
  remembered_run.course_for(Desktop { ..corner.desktop, name: @desktop.name }, best)
}

// This counts every change to the draft, wherever it was made, so that a drag can tell of one.
pub var change_count = 0

// No step is forgotten, since the oldest may be the only copy of a draft that was replaced.
var history = undo.History<Draft>.new(max_steps: Size.max_items())
pub live can_undo = @history.can_undo()
pub live can_redo = @history.can_redo()

pub var selected: Piece? = none

pub fn select(piece: Piece?) { @selected = piece }

fn show(changed: Draft) {
  @current = changed
  @change_count += 1
  if @selected is some(piece) { @selected = changed.still_there(piece) }
}

fn save(changed: Draft) {
  show(changed)
  @saved.set(changed.desktop())
}

// Undo mustn't erase what another tab has done, and there's no telling which window is now which.
fn take_other_tabs_edit() {
  @history.clear()
  var changed = copy @current
  changed.replace_with(@saved.value)
  show(changed)
}

// Typing a name isn't a step to undo, since the field has an undo of its own.
pub fn rename(name: Str) {
  var changed = copy @current
  changed.name = name
  save(changed)
}

pub fn change(make_change: fn(edit Draft)) {
  var changed = copy @current
  make_change(edit changed)
  if changed == @current { return }
  @history.record(@current)
  save(changed)
}

pub fn add(app: App) {
  var added: Piece? = none
  change(it => added = it.add(app))
  if added is not none { @selected = added }
}

pub fn remove_selected() {
  if @selected is some(:window(id)) { change(it => it.close(id)) }
}

pub fn step_back() {
  var restored = copy @current
  if @history.undo(edit restored) { restore(restored) }
}

pub fn step_forward() {
  var restored = copy @current
  if @history.redo(edit restored) { restore(restored) }
}

fn restore(take restored: Draft) {
  restored.carry_name_from(@current)
  save(restored)
}

// The draft that this replaces is one Undo away.
pub fn start_from(other: Desktop) {
  @selected = none
  if other != @desktop { change(it => it.replace_with(other)) }
}
