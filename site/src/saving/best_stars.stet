// Each valley's best, kept in the browser.
import storage
import ../rules/bests { Bests }
import ../rules/village { Village }

// These have their own key, so that they outlast a damaged save, or a tab from before there were
// stars.
live slot = storage.slot("potters-town-bests", Bests())

pub live all = @slot.value
pub live are_unreadable = @slot.is_unreadable

pub fn credit(village: Village) {
  if @all.is_beaten_by(village) { @slot.change(it => it.credit(village)) }
}
