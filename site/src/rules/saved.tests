import ./fixtures { begun }
import ./solutions { solved }
import ./valley { named_valleys }

// Each is some text in a village's JSON, and what it's changed to.
const harms = [
  (`"day":1`, `"day":0`),
  (`"day":1`, `"day":1000000001`),
  (`"firing":"open"`, `"firing":"gas"`),
  (`"origin":{"column":0`, `"origin":{"column":1`),
  (`"homes":[]`, `"homes":[{"family":0,"plot":{"from":2,"to":4}}]`),
  (`"works"`, `"yard"`),
]

test "just the sound villages are salvaged, whichever are damaged and however" {
  (sound, damaged) = harms[each(0..harms.size)]
  var texts = List<Text>(), spared = List<Village>()
  for place in named_valleys {
    text = json.encode(begun(place))
    if each(false, true) {
      texts.push(text.replace(sound, damaged))
    } else {
      texts.push(text)
      spared.push(begun(place))
    }
  }

  expect salvage("\{\"valley\": \"saddle\", \"villages\": [{texts.join(",")}]}")
    == Saved { valley: :saddle, villages: spared }
}

test "a numbered valley is still the open one when another's village is damaged" {
  text =
    json.encode(Saved { valley: :numbered(26), villages: [begun(:numbered(26)), Village(:combe)] })
  expect salvage(text.replace(`"combe"`, `{"numbered":101}`))
    == Saved { valley: :numbered(26), villages: [begun(:numbered(26))] }
}

test "wherever a save is cut, just the villages before the cut are kept, as they were" {
  set_time_limit(120s)

  // The last is past day 9, so a cut between its digits would leave a village that reads well.
  villages = [solved(:combe), begun(:saddle), solved(:numbered(100))]
  expect villages[2].day > 9
  text = json.encode(Saved { valley: :numbered(100), villages })
  ends = villages.map(village => {
    own = json.encode(village)
    (text.find_bytes(own) else panic("it's in the save")) + own.size
  })

  for cut in 0..=text.size {
    is_near_an_edge = cut < 60 or ends.any(end => (end - cut).abs() < 60)
    if not is_near_an_edge and cut % 37 != 0 { continue }
    whole = ends.count(end => end <= cut)
    rescued = salvage(text[..cut])
    expect rescued.villages == villages[..whole]
    expect whole == 0 or rescued.valley == :numbered(100)
  }
}

test "text that holds no village leaves a new game" {
  expect salvage(each("", "[", "null", `{"valley": "moon", "villages": 7}`)) == Saved {}
}

test "a save is read up to day 1,000,000,000, and no further" {
  day = each(1, 1_000_000_000, 1_000_000_001, Int.max_value())
  text = json.encode(Saved { villages: [begun(:combe)] }).replace(`"day":1`, "\"day\":{day}")
  kept: List<Int> = if day <= 1_000_000_000 { [day] } else { [] }
  expect salvage(text).villages.map(village => village.day) == kept
  expect read_whole(text) == if kept.is_empty() { none } else { salvage(text) }
}
