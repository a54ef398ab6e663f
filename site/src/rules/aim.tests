import ./fixtures { at, dug, stack }

const choices = Choices { kiln: :sawdust, color: :red }

test "a block is taken, and a gap is filled" {
  var works = dug([(4, 6)])
  stack(edit works, 0, [2])
  expect move_at(works, at(3, 6), choices) == Move.dig(at(3, 6), :sawdust)
  expect move_at(works, at(4, 6), choices) == Move.put_back(at(4, 6))
  expect move_at(works, at(0, 8), choices) == Move.take_down(0, 1)
  expect move_at(works, at(0, 9), choices) == Move.lay(0, :red)
  for spot in [at(-1, 3), at(26, 3), at(3, -1), at(3, 13)] {
    expect move_at(works, spot, choices) is none
  }
}

test "a stroke digs each block on its way once, and leaves holes and air alone" {
  var stroke = Stroke.begin(dug([(6, 6)]), at(4, 6), choices) else panic("no stroke")
  expect stroke.extend_to(at(9, 6)) == [:dig(at(5, 6), :sawdust), :dig(at(7, 6), :sawdust)]
  expect stroke.extend_to(at(4, 6)).is_empty()
}
