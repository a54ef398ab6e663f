// Each valley's village, kept in the browser, and the steps that Undo goes back through.
import json { Json }
import storage
import extra/undo
import ./rules/valley { Valley }
import ./rules/village { Village }

data Saved { valley: Valley = :combe, villages: List<Village> = [] }
Saved is Json

var history = undo.History<Village>.new()

// Undo mustn't erase what another tab has built.
live saved = storage.slot("potters-town", Saved {}, on.outside_change: @history.clear())

pub live valley = @saved.value.valley

pub live village =
  @saved.value.villages.first_where(it => it.works.valley == @valley) else Village(@valley)

pub live can_go_back = @history.can_undo()
pub live can_go_forward = @history.can_redo()

// Undo will bring back the village as it is now.
pub fn mark_step() { @history.record(@village) }

pub fn keep(changed: Village) {
  @saved.change(it => {
    it.villages.retain(other => other.works.valley != changed.works.valley)
    it.villages.push(changed)
  })
}

pub fn go_back() {
  var earlier = copy @village
  if @history.undo(edit earlier) { keep(earlier) }
}

pub fn go_forward() {
  var later = copy @village
  if @history.redo(edit later) { keep(later) }
}

pub fn open(chosen: Valley) {
  @saved.change(it => it.valley = chosen)
  @history.clear()
}
