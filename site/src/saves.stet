// Each valley's village and best, kept in the browser, and the steps that Undo goes back through.
import storage
import extra/undo
import widgets/toasts
import ./rules/bests { Bests }
import ./rules/saved { Saved, read_whole, salvage }
import ./rules/valley { Valley }
import ./rules/village { Village }
import ./shelf

const slot_name = "potters-town"

var history = undo.History<Village>.new()

// This stands in for a save that can't be read whole.
var remains = rescue()

// If the open valley's village is lost, the next move mustn't save over its copy on the shelf.
fn rescue() -> Saved {
  var found = salvage(Storage.get(:local, slot_name) else "")
  last_open = found.valley
  found.open(last_open, shelf.fetch(last_open) catch _ { none })
  found
}

live saved = storage.slot(slot_name, @remains, from_text: read_whole, on.outside_change: catch_up())

// These have their own slot, so that they outlast a damaged save, or a tab from before there were
// stars.
live best_slot = storage.slot("potters-town-bests", Bests())

pub live bests = @best_slot.value

fn credit(played: Village) {
  if @bests.is_beaten_by(played) { @best_slot.change(it => it.credit(played)) }
}

// A village may have been saved before there were stars.
fn credit_saved_villages() {
  for each in @saved.value.villages { credit(each) }
}

// Undo mustn't erase what another tab has built, and a save that's been cleared mustn't come back.
fn catch_up() {
  @history.clear()
  @remains = Saved {}
  credit_saved_villages()
}

task look_over_saves {
  // There's no telling how many villages were in the part that's gone.
  if @saved.is_unreadable {
    tell_of_damage("The save was damaged. Any villages that couldn't be read begin again.")
  }

  if @best_slot.is_unreadable {
    tell_of_damage("The saved stars couldn't be read, so each valley's are counted afresh.")
  }

  credit_saved_villages()
}

fn tell_of_damage(notice: Str) { toasts.show(notice, kind: :error, duration: 0s) }

pub live valley = @saved.value.valley

pub live village = @saved.value.village_in(@valley)

pub live can_go_back = @history.can_undo()
pub live can_go_forward = @history.can_redo()

// Undo will bring back the village as it is now.
pub fn mark_step() { @history.record(@village) }

// A tab that has missed another's saves drops this change, and shows their village instead.
pub fn keep(changed: Village) {
  shown = copy @village
  if not @saved.change(it => it.keep(shown, changed)) { return @history.clear() }
  credit(changed)

  // A tab from before there were numbered valleys would drop this village from the main save.
  if changed.works.valley is :numbered(_) { _ = shelf.put(changed) }
}

pub fn go_back() {
  var earlier = copy @village
  if @history.undo(edit earlier) { keep(earlier) }
}

pub fn go_forward() {
  var later = copy @village
  if @history.redo(edit later) { keep(later) }
}

pub fn open(chosen: Valley) {
  shelved = shelf.fetch(chosen) catch _ {
    tell_of_damage("A saved village couldn't be read, so its valley begins again.")
    none
  }

  @saved.change(it => it.open(chosen, shelved))
  @history.clear()
  credit_saved_villages()

  // A village stays in the main save until the shelf has it, so a full browser loses none.
  for left in @saved.value.left_to_shelve() {
    if shelf.put(left) { @saved.change(it => it.let_go(left)) }
  }
}
