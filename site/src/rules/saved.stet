// The main save: which valley is open, its village, and those of the named valleys. Any other
// village is here only until it has been shelved.
must only panic explicitly

import json { Json }
import ./valley { Valley }
import ./village { Village }

// Nobody plays for longer, so a later day is damage. This can't be a claim of Village, since a
// night adds one to any day.
const last_fair_day = 1_000_000_000

pub data Saved { valley: Valley = :combe, villages: List<Village> = [] }
pub Saved is Json

pub fn Saved.village_in(self, valley: Valley) -> Village {
  claim result.works.valley == valley

  @villages.first_where(it => it.works.valley == valley) else Village(valley)
}

// Whether a valley's village can be played without going to the shelf.
fn Saved.is_at_hand(self, valley: Valley) -> Bool {
  valley is not :numbered(_) or valley == @valley
}

// Keeps what the player has made of the village that they were `shown`, unless that was out of
// date, as it may be if its valley has since been shelved.
pub fn Saved.keep(edit self, shown: Village, changed: Village) -> Bool {
  spec place = changed.works.valley
  spec is_shelved = place is :numbered(_) and place != old @valley
  claim result == ((old self).village_in(place) == shown and not is_shelved)
  claim if result { @village_in(place) == changed } else { identical(self, old self) }

  // No village is lost but the one that the player was looking at.
  claim every other: Valley {
    (old self).village_in(other) == shown or @village_in(other) == (old self).village_in(other)
  }

  if not @is_at_hand(changed.works.valley) { return false }
  if @village_in(changed.works.valley) != shown { return false }
  @villages.retain(other => other.works.valley != changed.works.valley)
  @villages.push(changed)
  true
}

// Opens a valley. Its village from the shelf is used unless there's one here, which is never older.
pub fn Saved.open(edit self, chosen: Valley, shelved: Village?) {
  spec is_here = any village in old @villages { village.works.valley == chosen }
  claim @valley == chosen
  claim @villages
    == if shelved is some(village) and not is_here {
      old @villages + [village]
    } else {
      old @villages
    }

  @valley = chosen
  if @villages.any(village => village.works.valley == chosen) { return }
  if shelved is some(village) { @villages.push(village) }
}

pub fn Saved.left_to_shelve(self) -> List<Village> {
  @villages.filter(village => not @is_at_hand(village.works.valley))
}

// Lets go of a village that's safely on the shelf, unless it has been changed or opened since.
pub fn Saved.let_go(edit self, shelved: Village) {
  claim @valley == old @valley
  claim every village in old @villages {
    @villages.has(village) or (village == shelved and village.works.valley != @valley)
  }

  if not @is_at_hand(shelved.works.valley) { @villages.retain(village => village != shelved) }
}

// The whole of a save, unless any of it is damaged.
pub fn read_whole(text: Str) -> Saved? {
  spec decoded = json.try_decode<Saved>(text)
  claim (result is not none) == (decoded is some(saved) and has_fair_days(saved))
  claim result is none or identical(result, decoded)

  saved = try json.try_decode<Saved>(text)
  if saved.villages.all(has_fair_day) { saved } else { none }
}

fn has_fair_day(village: Village) -> Bool { village.day <= last_fair_day }

spec fn has_fair_days(saved: Saved) -> Bool {
  every village in saved.villages { village.day <= 1_000_000_000 }
}

// Each village that can still be read, from a save that may be damaged or cut short.
pub fn salvage(text: Str) -> Saved {
  claim has_fair_days(result)

  doc = json.parse_object(text) else json.parse_object(mend_cut(text)) else return Saved {}
  villages = doc.at("villages").as_list() else json.no_items
  Saved {
    valley: json.try_decode<Valley>(doc.at("valley").json()) else Valley.combe,
    villages: villages
      .filter_map(item => json.try_decode<Village>(item.json()))
      .filter(has_fair_day),
  }
}

// Ends a save after its last whole village. It never closes a village that's unfinished, as
// json.complete_partial would, since what was left of that one might pass for all of it.
fn mend_cut(text: [u8]) -> List<u8> {
  // Between villages, only the save's brace and its list's bracket are open. No string has either.
  var depth = 0, end = 0
  for at, byte in text {
    match byte {
      '{' | '[' => depth += 1
      '}' | ']' => depth -= 1
      else => continue
    }

    if depth == 2 { end = at + 1 }
  }

  concat([text[..end], "]}"])
}
