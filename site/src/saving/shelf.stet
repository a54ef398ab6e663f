// The villages of the numbered valleys. Each has a key of its own in the browser, so that a move
// costs the same however many there are. loading.stet reads them back.
import json
import ../rules/saved { Saved }
import ../rules/valley { Valley }
import ../rules/village { Village }

fn key_of(valley: Valley) -> Text { "potters-town/{valley.title()}" }

pub fn text_of(valley: Valley) -> Text? { Storage.get(:local, key_of(valley)) }

// Returns false if the browser won't keep it. A valley that's untouched takes no room.
pub fn put(village: Village) -> Bool {
  valley = village.works.valley
  if village == Village(valley) { return Storage.set(:local, key_of(valley), none) }
  Storage.set(:local, key_of(valley), json.encode(Saved { valley, villages: [village] }))
}

// Text that can't be read is only taken off the shelf once the browser has kept a copy of it.
pub fn set_aside(valley: Valley, text: Str) {
  if Storage.set(:local, "{key_of(valley)}.unread", text) {
    _ = Storage.set(:local, key_of(valley), none)
  }
}
