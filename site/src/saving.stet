// The project that's saved in the browser, and its history for Undo. Only this file sets the store.
import storage
import extra/undo
import ./example
import ./project { Project }

pub const saved_key = "project"

live store = storage.slot(saved_key, Project(example.phone()), on.outside_change: record_step())

// No step is ever forgotten, since the oldest may be the only copy of a phone that was replaced.
var history = undo.History<Project>.new(max_steps: Size.largest())

// Where the history has got to. The store doesn't say what another tab's change replaced.
var recorded = @store.value

// No change gets past the history.
tested claim @recorded == @project

pub live project = @store.value
pub live is_unreadable = @store.is_unreadable
pub live can_undo = @history.can_undo()
pub live can_redo = @history.can_redo()

pub fn set_project(next: Project) {
  if next == @project { return }
  @store.set(next)
  record_step()
}

// Every change to the project is one step to undo, whichever tab made it.
fn record_step() {
  if @project == @recorded { return }
  @history.record(@recorded)
  @recorded = @project
}

pub fn undo_change() {
  if @history.undo(edit @recorded) { @store.set(@recorded) }
}

pub fn redo_change() {
  if @history.redo(edit @recorded) { @store.set(@recorded) }
}

// Puts the project back after its saved text was removed, which would leave the example on show.
// There's no step to record, since this saves just what the history has got to. Call it in the same
// event as the removal, before the store hears of that and the example becomes a step.
pub fn save_again() { @store.set(@recorded) }
