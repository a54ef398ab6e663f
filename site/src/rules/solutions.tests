// A way to play each valley to its end, by legal moves alone.
import ./clay { Color, Firing, fired_color, recipe }
import ./families { Family, bound_for }
import ./puzzles { PuzzleNumber, all_puzzles }
import ./valley { Spot, Valley, water_level }
import ./village { Village }

// `pits` are (column, depth), and `houses` are
// (west column, height of the west stack), in the order of the families.
data Plan { valley: Valley, pits: List<(Int, Int)>, houses: List<(Int, Int)> }

const plans = [
  Plan {
    valley: :combe,
    pits: [(4, 1), (5, 2), (6, 1), (18, 4), (19, 2)],
    houses: [(24, 2), (0, 2), (8, 3), (20, 2), (16, 3), (2, 3)],
  },
  Plan {
    valley: :saddle,
    pits: [(7, 5), (8, 2), (17, 1), (18, 3), (19, 1)],
    houses: [(3, 2), (5, 2), (24, 2), (20, 3), (9, 4), (15, 2), (11, 5)],
  },
  Plan {
    valley: :headland,
    pits: [(15, 4), (16, 2), (21, 1), (22, 2), (23, 1)],
    houses: [(0, 2), (24, 2), (13, 2), (19, 2), (17, 2), (11, 3), (7, 4), (3, 4)],
  },
]

fn colors_for(family: Family, block_count: Int) -> List<Color> {
  var colors = List<Color>()
  for wish in family.wishes {
    if wish is :walls(color) { colors.grow_by(block_count.ceil_div(2), color) }
    if wish is :trim(color) { colors.grow_by(2, color) }
  }

  colors
}

// Tunnels for a block of this color, without touching the grass, spoiling a cellar or flooding a
// lane.
fn mine(edit village: Village, color: Color, spared: [Spot]) {
  (layer, kiln) = recipe(color)
  for spot in village.works.ground.keys() {
    is_spared = spared.has(spot) or spot == village.works.valley.turf(spot.column)
    if is_spared or village.works.ground.get(spot) != layer { continue }
    village.play(:dig(spot, kiln)) catch _ { continue }
    return
  }

  panic("no {layer.label} is within reach")
}

fn in_kilns(village: Village, color: Color) -> Int {
  (village.works.raw + village.works.fired).count(block => block.color() == color)
}

fn under(valley: Valley, from: Int, depth: Int) -> List<Spot> {
  [from, from + 1].map(column => valley.turf(column).moved(0, -depth))
}

// The blocks that mining has to leave: each cellar and its floor, and the floor of each dry pit.
fn spared_by(plan: Plan) -> List<Spot> {
  var spared = plan.pits.map(((column, _)) => Spot { column, level: water_level - 1 })
  for at, (from, _) in plan.houses {
    if bound_for(plan.valley)[at].wishes.has(:cellar) {
      spared += under(plan.valley, from, 1) + under(plan.valley, from, 2)
    }
  }

  spared
}

fn build_for(edit village: Village, family: Family, from: Int, height: Int, spared: [Spot]) {
  colors = colors_for(family, height + 2)
  for color in colors {
    while in_kilns(village, color) < colors.count(each => each == color) {
      mine(edit village, color, spared)
    }
  }

  while village.works.tally().kilns < height + 2 { mine(edit village, :gray, spared) }
  village.end_day()
  for block in 0..height + 2 {
    color = colors.get(block) else village.works.fired[0].color()
    village.play(:lay(if block < height { from } else { from + 1 }, color))
  }

  if family.wishes.has(:cellar) {
    for spot in under(village.works.valley, from, 1) { village.play(:dig(spot, :sawdust)) }
  }
}

// A block of a numbered valley's answer, and the family whose house it's for.
data Job { spot: Spot, kiln: Firing, family: Int }

fn jobs_in(number: PuzzleNumber) -> List<Job> {
  puzzle = all_puzzles[number - 1]
  var spare = copy puzzle.digs, jobs = List<Job>()
  for family, lot in puzzle.lots {
    for color in colors_for(puzzle.families[family], lot.blocks()) {
      (layer, kiln) = recipe(color)
      at = spare.find_where(spot => puzzle.land.ground[spot] == layer)
        else panic("too little {layer.label}")
      jobs.push(Job { spot: spare.remove(at), kiln, family })
    }
  }

  for family, lot in puzzle.lots {
    while jobs.count(job => job.family == family) < lot.blocks() {
      jobs.push(Job { spot: spare.remove(0), kiln: :open, family })
    }
  }

  // Cellars come last, since it takes a wall to open a hatch.
  is_in_cellar = puzzle.digs.map(
    spot => puzzle.lots.any(lot => lot.plot.has(spot.column)) and spot.level >= water_level
  )
  jobs.sorted_by(
    job => puzzle.digs.find(job.spot).map(at => (is_in_cellar[at], at)) else panic("it's dug")
  )
}

// Each house is left a block short until its family's turn, so that nobody else takes it.
fn solved_by_its_answer(number: PuzzleNumber) -> Village {
  lots = all_puzzles[number - 1].lots
  var village = Village(:numbered(number)), last_blocks = Map<Int, Color>()
  for job in jobs_in(number) {
    village.play(:dig(job.spot, job.kiln))
    color = village.works.raw[0].color()
    village.end_day()
    (west, storeys) = (lots[job.family].plot.from, lots[job.family].storeys)
    if village.works.walls[west].size < storeys {
      village.play(:lay(west, color))
    } else if village.works.walls[west + 1].is_empty() {
      village.play(:lay(west + 1, color))
    } else {
      last_blocks[job.family] = color
    }
  }

  for family, lot in lots {
    village.play(:lay(lot.plot.from + 1, last_blocks[family]))

    // An unfinished house next door comes down for the night, or it would join this one.
    is_joined = lots[family + 1..].any(later => later.plot.from == lot.plot.to)
    next_door: List<Color> = if is_joined {
      village.works.walls[lot.plot.to].map(block => block.color())
    } else {
      []
    }

    for _ in next_door { village.play(:take_down(lot.plot.to, 0)) }
    village.end_day()
    for color in next_door { village.play(:lay(lot.plot.to, color)) }
  }

  village
}

pub fn solved(valley: Valley) -> Village {
  if valley is :numbered(number) { return solved_by_its_answer(number) }
  plan = plans.first_where(it => it.valley == valley) else panic("{valley.title()} has no plan")
  var village = Village(valley)
  for (column, depth) in plan.pits {
    for down in 0..depth {
      spot = valley.turf(column).moved(0, -down)
      village.play(:dig(spot, if village.works.raw.size % 2 == 0 { :open } else { :sawdust }))
    }
  }

  for at, (from, height) in plan.houses {
    build_for(edit village, bound_for(valley)[at], from, height, spared_by(plan))
    village.end_day()
  }

  village
}
