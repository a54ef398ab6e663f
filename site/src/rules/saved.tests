import ./valley { named_valleys }

fn begun(place: Valley) -> Village {
  var made = Village(place)
  made.play(:dig(place.turf(0), :open))
  made
}

// Each is some text in a village's JSON, and what it's changed to.
const harms = [
  (`"day":1`, `"day":0`),
  (`"day":1`, `"day":1000000001`),
  (`"firing":"open"`, `"firing":"gas"`),
  (`"origin":{"column":0`, `"origin":{"column":1`),
  (`"homes":[]`, `"homes":[{"family":0,"plot":{"from":2,"to":4}}]`),
  (`"works"`, `"yard"`),
]

test "just the sound villages are salvaged, whichever are damaged and however" {
  (sound, damaged) = harms[each(0..harms.size)]
  var texts = List<Text>(), spared = List<Village>()
  for place in named_valleys {
    text = json.encode(begun(place))
    if each(false, true) {
      texts.push(text.replace(sound, damaged))
    } else {
      texts.push(text)
      spared.push(begun(place))
    }
  }

  expect salvage("\{\"valley\": \"saddle\", \"villages\": [{texts.join(",")}]}")
    == Saved { valley: :saddle, villages: spared }
}

test "a numbered valley is still the open one when another's village is damaged" {
  text =
    json.encode(Saved { valley: :numbered(26), villages: [begun(:numbered(26)), Village(:combe)] })
  expect salvage(text.replace(`"combe"`, `{"numbered":101}`))
    == Saved { valley: :numbered(26), villages: [begun(:numbered(26))] }
}

test "text that holds no village leaves a new game" {
  expect salvage(each("", "[", "null", `{"valley": "moon", "villages": 7}`)) == Saved {}
}

test "a save is read up to day 1,000,000,000, and no further" {
  day = each(1, 1_000_000_000, 1_000_000_001, Int.max_value())
  text = json.encode(Saved { villages: [begun(:combe)] }).replace(`"day":1`, "\"day\":{day}")
  kept: List<Int> = if day <= 1_000_000_000 { [day] } else { [] }
  expect salvage(text).villages.map(village => village.day) == kept
  expect read_whole(text) == if kept.is_empty() { none } else { salvage(text) }
}
