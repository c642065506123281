// Compares the package with a model that is written from its owner's words, on grids of Bools.
import sim
import suction { Cup, Grasp, Pick, Point }
import u128 { U128 }

type Grid = List<List<Bool>>

fn is_on(grid: Grid, x: Int, y: Int) -> Bool {
  0 <= y < grid.size and 0 <= x < grid[y].size and grid[y][x]
}

// Each cell is its column, its row, and whether it's on the rim.
fn model_score(frame: Grid, cells: [(Int, Int, Bool)], x: Int, y: Int) -> Int? {
  var score = 0
  for (column, row, is_rim) in cells {
    if is_on(frame, x + column, y + row) { score += 1 } else if is_rim { return none }
  }

  score
}

fn model_scan(frame: Grid, rim: Grid, inside: Grid) -> List<Grasp> {
  var cells = List<(Int, Int, Bool)>(), grasps = List<Grasp>()
  for row in 0..rim.size {
    for column in 0..128 {
      if rim[row][column] or inside[row][column] { cells.push((column, row, rim[row][column])) }
    }
  }

  for x in -130..130 {
    for y in -rim.size - 1..frame.size + 2 {
      if model_score(frame, cells, x, y) is some(score) { grasps.push(Grasp { x, y, score }) }
    }
  }

  grasps.sorted_by(grasp => (-grasp.score, grasp.y, grasp.x))
}

// How many steps the cup can take from a seal, if each step is this many cells across and down.
fn model_steps(seals: Set<(Int, Int)>, seal: Grasp, across: Int, down: Int) -> Int {
  var steps = 1
  loop {
    for x in seal.x - steps * across..=seal.x + steps * across {
      for y in seal.y - steps * down..=seal.y + steps * down {
        if not seals.has((x, y)) { return steps - 1 }
      }
    }

    steps += 1
  }
}

fn model_picks(
  grasps: [Grasp],
  count: Int,
  tolerance: Int,
  spacing: Int,
  failed: [Point],
  target: Point?,
) -> List<Pick> {
  seals = Set.of(grasps.map(seal => (seal.x, seal.y)))
  ordered = grasps
    .map(seal => {
      margin = model_steps(seals, seal, 1, 1)
      play = model_steps(seals, seal, 1, 0) + model_steps(seals, seal, 0, 1)
      (Pick { x: seal.x, y: seal.y, score: seal.score, margin }, play)
    })
    .filter(((pick, _)) => pick.margin >= tolerance)
    .sorted_by(((pick, play)) => (-pick.score, -pick.margin, -play, pick.y, pick.x))
    .map(((pick, _)) => pick)

  usual = model_keep(ordered, count, spacing, failed)
  aimed = ordered.first_where(pick => target == Point { x: pick.x, y: pick.y }) else return usual

  // A target that's too close to a failed spot is passed over there, like any other seal.
  if usual.any(pick => pick.score > aimed.score) { return usual }
  model_keep([aimed] + ordered, count, spacing, failed)
}

fn model_keep(ordered: [Pick], count: Int, spacing: Int, failed: [Point]) -> List<Pick> {
  var picks = List<Pick>(), taken = copy failed
  for pick in ordered {
    if taken.all(spot => max((spot.x - pick.x).abs(), (spot.y - pick.y).abs()) >= spacing) {
      picks.push(pick)
      taken.push(Point { x: pick.x, y: pick.y })
    }
  }

  picks.first_items(count)
}

fn rows_of(grid: Grid) -> List<U128> { grid.map(row => suction.row_where(column => row[column])) }

// Paints a stretch of a row. Random bits would almost never seal, or make a long stretch of rim.
fn paint(edit grid: Grid, start: Int, length: Int, value: Bool) {
  edit row = grid[Sim.below(grid.size)]
  for column in start..min(start + length, 128) { row[column] = value }
}

fn any_frame(most_rows: Int) -> Grid {
  var frame = List.filled(1 + Sim.below(most_rows), List.filled(128, true))
  for _ in 0..Sim.below(16) { paint(edit frame, Sim.below(128), 1 + Sim.below(3), false) }
  if Sim.below(4) == 0 { paint(edit frame, Sim.below(128), Sim.below(129), false) }
  frame
}

fn any_shape(height: Int, left: Int, width: Int) -> Grid {
  var shape = List.filled(height, List.filled(128, false))
  for _ in 0..1 + Sim.below(5) {
    paint(edit shape, left + Sim.below(width), 1 + Sim.below(width), true)
  }

  shape
}

test "a scan gives the model's offsets, scores and order" (height: u8, width: u8) {
  span = 1 + Int(width) % 128
  left = Sim.below(129 - span)
  rim = any_shape(1 + Int(height) % 4, left, span)
  inside = any_shape(rim.size, left, span)
  frame = any_frame(most_rows: 7)
  cup = Cup.new(rows_of(rim), rows_of(inside))
  expect suction.scan(rows_of(frame), cup) == model_scan(frame, rim, inside)
}

test "a straight rim of any length stops at a broken cell, on either side of the row's middle" {
  (length, broken) = (each(1..=128), each(63, 64))
  frame = [List.filled_by(128, column => column != broken)]
  rim = [List.filled_by(128, column => column < length)]
  expect suction.scan(rows_of(frame), Cup.new(rows_of(rim), rows_of(rim)))
    == model_scan(frame, rim, rim)
}

test "the picks are the model's, with a target or without" (height: u8, width: u8) {
  set_time_limit(120s)
  span = 1 + Int(width) % 6
  left = sim.one_of([0, 61, 128 - span])
  rim = any_shape(1 + Int(height) % 3, left, span)
  inside = any_shape(rim.size, left, span)
  frame = any_frame(most_rows: 12)
  (count, tolerance) = (sim.one_of([1, 5, 5000]), sim.one_of([0, 0, 1, 2, 3]))
  spacing = sim.one_of([1, 2, 3, 9, 70])
  failed =
    List.filled_by(Sim.below(4), _ => Point { x: Sim.below(160) - 16 - left, y: Sim.below(24) - 6 })

  cup = Cup.new(rows_of(rim), rows_of(inside))
  grasps = model_scan(frame, rim, inside)
  expect suction.choose_picks(rows_of(frame), cup, count, tolerance, spacing, failed)
    == model_picks(grasps, count, tolerance, spacing, failed, target: none)

  // The scan's last point is the likeliest to have a lower score than the picks.
  var targets =
    failed.first_items(1) + [Point { x: Sim.below(160) - 16 - left, y: Sim.below(24) - 6 }]
  if grasps.last() is some(worst) {
    for seal in [grasps[Sim.below(grasps.size)], worst] {
      targets.push(Point { x: seal.x, y: seal.y })
    }
  }

  for target in targets {
    expect suction.choose_picks(rows_of(frame), cup, count, tolerance, spacing, failed, target)
      == model_picks(grasps, count, tolerance, spacing, failed, target)
  }
}
