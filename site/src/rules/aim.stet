// What pointing at a spot means. There are no tools to pick: a block is taken, and a gap is filled.
import ./clay { Color, Firing }
import ./valley { Column, Spot }
import ./village { Move }
import ./works { Works, tallest_wall }

// The kiln that dug clay goes to, and the color that's laid.
pub data Choices { kiln: Firing, color: Color }

pub fn move_at(works: Works, spot: Spot, choices: Choices) -> Move? {
  column = try Column.of(spot.column)
  height = spot.level - works.valley.surface(column)
  if spot.level < 0 or height > tallest_wall { return none }
  if works.ground.has(spot) { return Move.dig(spot, choices.kiln) }
  if works.is_hole(spot) { return Move.put_back(spot) }
  if height < works.walls[column].size { return Move.take_down(column, height) }
  Move.lay(column, choices.color)
}

// A drag, which repeats its first move on each spot that it crosses. It goes by the works as they
// were when it began, so that it never undoes what it has just done.
pub type Stroke { before: Works, choices: Choices, first: Move, crossed: List<Spot>, last: Spot }

pub fn Stroke.begin(works: Works, spot: Spot, choices: Choices) -> Stroke? {
  Stroke {
    before: works,
    choices,
    first: try move_at(works, spot, choices),
    crossed: [spot],
    last: spot,
  }
}

// The moves on the way to a spot. A quick pointer skips spots, so this walks there a block at a
// time.
pub fn Stroke.extend_to(edit self, goal: Spot) -> List<Move> {
  var moves = List<Move>()
  while @last != goal {
    @last = step_toward(@last, goal)
    if @crossed.has(@last) { continue }
    @crossed.push(@last)
    move = move_at(@before, @last, @choices) else continue
    if carries_on(@first, move) { moves.push(move) }
  }

  moves
}

fn step_toward(from: Spot, goal: Spot) -> Spot {
  (east, up) = (goal.column - from.column, goal.level - from.level)
  if east.abs() > up.abs() {
    from.moved(east.clamp(-1, 1), 0)
  } else {
    from.moved(0, up.clamp(-1, 1))
  }
}

// Walls come down one block at a time, since the rest of a stack drops under the pointer.
table carries_on(first: Move, next: Move) -> Bool {
  :dig(_, _)   | :dig(_, _)   => true
  :put_back(_) | :put_back(_) => true
  :lay(_, _)   | :lay(_, _)   => true
  _            | _            => false
}
