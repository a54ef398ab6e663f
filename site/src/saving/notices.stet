// What the player is told when something that was saved can't be read.
import widgets/toasts

// The main save's gives no count, since there's no telling how many villages were in the lost part.
pub table Damage  | notice: Str {
  main_save       | "The save was damaged. Any villages that couldn't be read begin again."
  shelved_village | "A saved village couldn't be read, so its valley begins again."
  bests           | "The saved stars couldn't be read, so each valley's are counted afresh."
}

// The notice stays until it's dismissed.
pub fn report(damage: Damage) { toasts.show(damage.notice, kind: :error, duration: 0s) }
