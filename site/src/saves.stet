// Each valley's village, kept in the browser, and the steps that Undo goes back through.
import storage
import extra/undo
import ./rules/saved { Saved }
import ./rules/valley { Valley }
import ./rules/village { Village }

var history = undo.History<Village>.new()

// Undo mustn't erase what another tab has built.
live saved = storage.slot("potters-town", Saved {}, on.outside_change: @history.clear())

pub live valley = @saved.value.valley

pub live village = @saved.value.village_in(@valley)

pub live can_go_back = @history.can_undo()
pub live can_go_forward = @history.can_redo()

// Undo will bring back the village as it is now.
pub fn mark_step() { @history.record(@village) }

// A tab that has missed another's saves drops this change, and shows their village instead.
pub fn keep(changed: Village) {
  shown = copy @village
  if not @saved.change(it => it.keep(shown, changed)) { @history.clear() }
}

pub fn go_back() {
  var earlier = copy @village
  if @history.undo(edit earlier) { keep(earlier) }
}

pub fn go_forward() {
  var later = copy @village
  if @history.redo(edit later) { keep(later) }
}

pub fn open(chosen: Valley) {
  @saved.change(it => it.valley = chosen)
  @history.clear()
}
