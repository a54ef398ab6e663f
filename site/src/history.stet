// The steps that Undo and Redo go through. Each is a whole village.
import extra/undo
import ./rules/village { Village }

const most_steps = 1000

fn no_steps() -> undo.History<Village> { undo.History<Village>.new(max_steps: most_steps) }

// Undo takes back a change by itself, or along with the other moves of its press or drag.
pub type Undone = alone | with_gesture

var steps = no_steps()

// Whether the latest step is that of the gesture that's under way.
var is_step_open = false

pub live can_undo = @steps.can_undo()
pub live can_redo = @steps.can_redo()

pub fn begin_gesture() { @is_step_open = false }

// Notes a change that's about to be made to this village.
pub fn record(before: Village, undone: Undone) {
  if undone == :alone or not @is_step_open { @steps.record(before) }
  @is_step_open = undone == :with_gesture
}

pub fn forget() { @steps.clear() }

pub fn step_back(shown: Village) -> Village? {
  var village = copy shown
  if @steps.undo(edit village) { village } else { none }
}

pub fn step_forward(shown: Village) -> Village? {
  var village = copy shown
  if @steps.redo(edit village) { village } else { none }
}
