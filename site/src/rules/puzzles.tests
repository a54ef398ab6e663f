import codec
import json { Json }
import sha256

test "each 25 valleys have one more family, from five to eight" {
  expect [1, 25, 26, 50, 51, 75, 76, 100].map(number => all_puzzles[number - 1].families.size)
    == [5, 5, 6, 6, 7, 7, 8, 8]
}

test "a valley's families all differ, and between them ask for a pond, a lane and a cellar" {
  families = all_puzzles[each(0..100)].families
  asked = families.flat_map(family => family.wishes)
  expect asked.has(:view_of(:pond)) and asked.has(:view_of(:lane)) and asked.has(:cellar)
  for family in families {
    expect families.count(other => other.name == family.name) == 1
    expect 2 <= family.wishes.size <= 4 and Set.of(family.wishes).size == family.wishes.size
    expect family.wishes.any(wish => wish is :view_of(_))
    expect family.wishes.count(wish => wish is :walls(_)) == 1
    :walls(color) = family.wishes[0] else panic("a card lists the walls first")
    expect asked.count(wish => wish == :walls(color)) == 1 and not family.wishes.has(:trim(color))
  }
}

data Page is Json { ground: Map<Spot, Layer>, families: List<Family> }

// If this fails, the villages that players have saved no longer fit their valleys.
test "every number draws the land and the families that it always has" {
  atlas = all_puzzles.map(puzzle => Page { ground: puzzle.land.ground, families: puzzle.families })
  expect codec.hex(sha256.sha256(json.encode(atlas)))
    == "8d748661f7c7c37601af988e79b4a6ec45d5e94943ddcf5d1116f3bd65e398fc"
}
