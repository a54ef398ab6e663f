// What the browser keeps: each valley's village, and which valley is open.
must only panic explicitly

import json { Json }
import ./valley { Valley }
import ./village { Village }

// Nobody plays for longer, so a later day is damage. This can't be a claim of Village, since a
// night adds one to any day.
const last_fair_day = 1_000_000_000

pub data Saved { valley: Valley = :combe, villages: List<Village> = [] }
pub Saved is Json

pub fn Saved.village_in(self, valley: Valley) -> Village {
  claim result.works.valley == valley

  @villages.first_where(it => it.works.valley == valley) else Village(valley)
}

// Keeps what the player has made of the village that they were `shown`, unless that was out of
// date.
pub fn Saved.keep(edit self, shown: Village, changed: Village) -> Bool {
  spec place = changed.works.valley
  claim result == ((old self).village_in(place) == shown)
  claim if result { @village_in(place) == changed } else { identical(self, old self) }

  // No village is lost but the one that the player was looking at.
  claim every other: Valley {
    (old self).village_in(other) == shown or @village_in(other) == (old self).village_in(other)
  }

  if @village_in(changed.works.valley) != shown { return false }
  @villages.retain(other => other.works.valley != changed.works.valley)
  @villages.push(changed)
  true
}

// The whole of a save, unless any of it is damaged.
pub fn read_whole(text: Str) -> Saved? {
  spec decoded = json.try_decode<Saved>(text)
  claim (result is not none) == (decoded is some(saved) and has_fair_days(saved))
  claim result is none or identical(result, decoded)

  saved = try json.try_decode<Saved>(text)
  if saved.villages.all(has_fair_day) { saved } else { none }
}

fn has_fair_day(village: Village) -> Bool { village.day <= last_fair_day }

spec fn has_fair_days(saved: Saved) -> Bool {
  every village in saved.villages { village.day <= 1_000_000_000 }
}

// Each village that can still be read, from a save that may be damaged.
pub fn salvage(text: Str) -> Saved {
  claim has_fair_days(result)

  doc = json.parse_object(text) else return Saved {}
  villages = doc.at("villages").as_list() else json.no_items
  Saved {
    valley: json.try_decode<Valley>(doc.at("valley").json()) else Valley.combe,
    villages: villages
      .filter_map(item => json.try_decode<Village>(item.json()))
      .filter(has_fair_day),
  }
}
