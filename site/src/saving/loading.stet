// What's made of a save that may be damaged. Each village that's still sound is kept, and the
// damaged text is set aside under its own key with ".unread" added. storage.slot does that for the
// main save, when it's next written.
import ./notices
import ./shelf
import ../rules/saved { Saved, read_whole, salvage }
import ../rules/valley { Valley }
import ../rules/village { Village }

data Unreadable {}

// What the page would start from, should this text of the main save not be whole.
pub fn rescue_main_save(text: Str) -> Saved {
  var rescued = salvage(text)

  // The open village may be among the lost, and the next move would save over its shelved copy.
  // Damage to that copy isn't reported, because this runs at every start. If the main save is whole
  // the copy isn't needed, and if it isn't, its own notice covers the loss.
  last_open = rescued.valley
  rescued.open(last_open, read_shelved(last_open) catch _ { none })
  rescued
}

// The shelf's copy of the village in a valley that the player is opening.
pub fn fetch_shelved(valley: Valley) -> Village? {
  read_shelved(valley) catch _ {
    notices.report(:shelved_village)
    none
  }
}

fn read_shelved(valley: Valley) -> Village? {
  text = try shelf.text_of(valley)
  if read_whole(text) is some(whole) { return whole.village_in(valley) }
  if salvage(text).villages.first_where(it => it.works.valley == valley) is some(village) {
    return village
  }

  shelf.set_aside(valley, text)
  fail Unreadable {}
}
