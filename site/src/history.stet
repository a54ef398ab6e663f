// The steps that Undo and Redo go through. Each is a whole village.
import extra/undo
import ./rules/village { Village }

const most_steps = 1000

fn no_steps() -> undo.History<Village> { undo.History<Village>.new(max_steps: most_steps) }

var steps = no_steps()

pub live can_undo = @steps.can_undo()
pub live can_redo = @steps.can_redo()

// Undo will bring back this village.
pub fn record(before: Village) { @steps.record(before) }

pub fn forget() { @steps.clear() }

pub fn step_back(shown: Village) -> Village? {
  var village = copy shown
  if @steps.undo(edit village) { village } else { none }
}

pub fn step_forward(shown: Village) -> Village? {
  var village = copy shown
  if @steps.redo(edit village) { village } else { none }
}
