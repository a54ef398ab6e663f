import ./fixtures { dug, span }

// Ochre Combe's grass is on level 6 up to column 7, on level 5 up to 15, and then on level 4.

test "untouched ground has no hollows" {
  works = dug([])
  expect ponds(works).is_empty() and wells(works).is_empty()
  expect lanes(works).is_empty() and cellars(works).is_empty()
}

test "a pit that reaches the water is a well, until it's two wide" {
  well = dug([(20, 4), (20, 3), (21, 4)])
  expect wells(well) == [span(20, 21)] and ponds(well).is_empty()
  pond = dug([(20, 4), (20, 3), (21, 4), (21, 3)])
  expect ponds(pond) == [span(20, 22)] and wells(pond).is_empty()
}

test "a flooded tunnel is neither a pond nor a cellar" {
  works = dug([(20, 4), (20, 3), (21, 3), (22, 3)])
  expect ponds(works).is_empty() and cellars(works).is_empty()
}

test "a lane is three long, may go down a step, and ends at water" {
  expect lanes(dug([(6, 6), (7, 6)])).is_empty()
  expect lanes(dug([(6, 6), (7, 6), (8, 5)])) == [span(6, 9)]
  expect lanes(dug([(23, 4), (24, 4), (25, 4)])) == [span(23, 26)]
  expect lanes(dug([(23, 4), (24, 4), (25, 4), (25, 3)])).is_empty()
}

test "a cellar is two wide, and needs its floor and its ceiling" {
  room = [(2, 6), (2, 5), (2, 4), (3, 4), (4, 4)]
  expect cellars(dug(room[..4])).is_empty()
  expect cellars(dug(room)) == [Cellar { span: span(3, 5), level: 4 }]
  expect cellars(dug(room + [(4, 5)])).size == 1
  expect cellars(dug(room + [(4, 5), (4, 6)])).is_empty()
  expect cellars(dug(room + [(4, 3)])).is_empty()
}
