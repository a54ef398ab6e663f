// The villages of the numbered valleys. Each has a key of its own in the browser,
// so that a move costs the same however many there are.
import json
import ./rules/saved { Saved, read_whole, salvage }
import ./rules/valley { Valley }
import ./rules/village { Village }

pub data Damaged {}

fn key_of(valley: Valley) -> Text { "potters-town/{valley.title()}" }

// Text that can't be read is set aside, as the main save's is.
pub fn fetch(valley: Valley) -> Village? {
  text = try Storage.get(:local, key_of(valley))
  if read_whole(text) is some(saved) { return saved.village_in(valley) }
  if salvage(text).villages.first_where(it => it.works.valley == valley) is some(village) {
    return village
  }

  if Storage.set(:local, "{key_of(valley)}.unread", text) {
    _ = Storage.set(:local, key_of(valley), none)
  }

  fail Damaged {}
}

// Returns false if the browser won't keep it. A valley that's untouched takes no room.
pub fn put(village: Village) -> Bool {
  valley = village.works.valley
  if village == Village(valley) { return Storage.set(:local, key_of(valley), none) }
  Storage.set(:local, key_of(valley), json.encode(Saved { valley, villages: [village] }))
}
