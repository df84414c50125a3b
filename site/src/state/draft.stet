// The desktop that's in the editor. Each change is saved at once, and can be undone.
import storage
import extra/undo
import ../rules/course { Course }
import ../rules/desktop { App, Desktop }
import ../rules/drafting { Piece }
import ../rules/remembered_run
import ./library

live saved =
  storage.slot("hit-the-corner-draft", drafting.first_draft(), on.outside_change: forget())

pub live desktop = @saved.value
pub live problem = drafting.problem(@desktop)
pub live solved = remembered_run.course_for(@desktop, library.remembered)

// What Keep course keeps after a trial's corner. That's the remembered run, unless another tab has
// since put some other desktop's in its place.
pub fn course_after(corner: Course) -> Course? {
  best = remembered_run.after_corner(library.remembered, corner)
  remembered_run.course_for(Desktop { ..corner.desktop, name: @desktop.name }, best)
}

// The number goes up whenever another draft takes this one's place.
data Version { desktop: Desktop, draft_number: Int, window_ids: List<Int> }

var draft_number = 0

// A window's place in the list changes when an earlier one is closed, but its id doesn't.
pub var window_ids = List.filled_by(@desktop.windows.size, index => index)
var next_id = @desktop.windows.size

tested claim @window_ids.size == @desktop.windows.size

// This goes up at every change to the draft, wherever it was made.
pub var revision = 0

// No step is forgotten, since the oldest may be the only copy of a draft that was replaced.
var history = undo.History<Version>.new(max_steps: Size.max_items())
live version = Version { desktop: @desktop, draft_number: @draft_number, window_ids: @window_ids }
pub live can_undo = @history.can_undo()
pub live can_redo = @history.can_redo()

pub var selected: Piece? = none

// Undo mustn't erase what another tab has done, and there's no telling which window is now which.
fn forget() {
  @history.clear()
  @revision += 1
  set_ids(new_ids(@desktop.windows.size))
}

fn save(changed: Desktop) {
  @saved.set(changed)
  @revision += 1
}

fn new_ids(count: Size) -> List<Int> {
  first = @next_id
  @next_id += count
  List.filled_by(count, index => first + index)
}

fn set_ids(ids: [Int]) {
  if @selected is some(piece) { @selected = drafting.follow(piece, @window_ids, ids) }
  @window_ids = ids
}

pub fn select(piece: Piece?) { @selected = piece }

// Typing a name isn't a step to undo, since the field has an undo of its own.
pub fn rename(name: Str) { save(Desktop { ..@desktop, name }) }

pub fn change(make_change: fn(edit Desktop)) {
  var changed = copy @desktop
  make_change(edit changed)
  if changed == @desktop { return }
  @history.record(@version)
  save(changed)
}

pub fn add(app: App) {
  change(it => drafting.add(edit it, app))
  if @desktop.windows.size == @window_ids.size { return }
  set_ids(@window_ids + new_ids(1))
  @selected = :window(@desktop.windows.size - 1)
}

pub fn remove_selected() {
  :window(index) = (@selected else return) else return
  change(it => _ = it.windows.remove(index))
  set_ids(@window_ids[..index] + @window_ids[index + 1..])
}

pub fn step_back() {
  var restored = copy @version
  if @history.undo(edit restored) { restore(restored) }
}

pub fn step_forward() {
  var restored = copy @version
  if @history.redo(edit restored) { restore(restored) }
}

// A draft keeps the name that was last typed for it.
fn restore(restored: Version) {
  name = if restored.draft_number == @draft_number { @desktop.name } else { restored.desktop.name }
  save(Desktop { ..restored.desktop, name })
  @draft_number = restored.draft_number
  set_ids(restored.window_ids)
}

// The draft that this replaces is one Undo away.
pub fn start_from(other: Desktop) {
  @selected = none
  if other == @desktop { return }
  change(it => it = other)
  @draft_number += 1
  set_ids(new_ids(other.windows.size))
}
