// Compares the fast scan with the plain one, on inputs that are too large for the model.
import sim
import ./bench/scenes { stretch }

// A flat frame with holes, of which most are single cells.
fn any_frame(height: Int) -> List<U128> {
  var frame = List.filled(height, u128.max_value)
  for _ in 0..Sim.below(1 + height * sim.one_of([1, 2, 40]) / 2) {
    edit row = frame[Sim.below(height)]
    row = cells.without(row, stretch(Sim.below(128), sim.one_of([1, 1, 1, 2, 9])))
  }

  frame
}

// A shape's rows often repeat, or mirror each other, as a real cup's do.
fn any_shape(height: Int, most_runs: Int) -> List<U128> {
  var shape = List.filled(height, u128.zero)
  for row in 0..height {
    match Sim.below(4) {
      0 => shape[row] = shape[max(row - 1, 0)]
      1 => shape[row] = shape[height - 1 - row]
      else => {
        for _ in 0..Sim.below(most_runs + 1) {
          run = stretch(Sim.below(128), 1 + Sim.below(sim.one_of([1, 4, 128])))
          shape[row] = shape[row].bit_or(run)
        }
      }
    }
  }

  shape
}

test "a planner's frames" {
  set_time_limit(120s)
  cup = each(Cup.round(8, 1), Cup.round(16, 2), Cup.round(32, 3))
  for frame in scenes.stream(6) { expect scan(frame, cup) == plain.scan(frame, cup) }
}

test "round cups of any size" (diameter: u8, spare_rows: u8) {
  cup = Cup.round(1 + Int(diameter) % 128, 1 + Sim.below(3))
  frame = any_frame(cup.rim.size - 1 + Int(spare_rows) % 70)
  expect scan(frame, cup) == plain.scan(frame, cup)
}

test "cups of any shape, whose inside may hang over any edge" (cup_rows: u8, frame_rows: u8) {
  var rim = any_shape(1 + Int(cup_rows) % 11, most_runs: Sim.below(3))
  rim[Sim.below(rim.size)].low |= u64(1) << Sim.below(64)
  shift = sim.one_of([0, 64])
  cup = Cup.new(rim.map(row => row.shl(shift)), any_shape(rim.size, most_runs: 3))
  frame = any_frame(Int(frame_rows) % 70)
  expect scan(frame, cup) == plain.scan(frame, cup)
}

test "tall frames, with a flaw in every row" {
  frame = List.filled_by(each(513, 514, 515, 1100), y => stretch(y * 7 % 128, 1).bit_not())
  cup = Cup.parse(each(".#.\n#o#\n.#.", "oo\no#\noo"))
  expect scan(frame, cup) == plain.scan(frame, cup)
}

test "a very tall cup, whose scores are too large for 16 bits" {
  set_time_limit(120s)
  var rim = List.filled(600, u128.zero)
  (rim[0], rim[599]) = (stretch(0, 1), stretch(126, 1))
  cup = Cup.new(rim, List.filled(600, u128.max_value))
  frame = List.filled_by(603, y => stretch(y % 128, 1 + y % 3).bit_not())
  expect scan(frame, cup) == plain.scan(frame, cup)
}

test "neighboring seals can score differently if the rim doesn't enclose the inside" {
  frame = [stretch(each(0, 62, 63, 64, 65, 127), 1).bit_not(); 3]
  cup = Cup.parse(each("#o", "o#", "#o.#", "#oo#\n.oo.", "#" + "o".repeat(127), "#o#"))
  expect scan(frame, cup) == plain.scan(frame, cup)
}

test "a half row of many seals keeps its order, whether they have few flaws or many" {
  cup = Cup.parse("#ooooooo\n" + "oooooooo\n".repeat(each(3, 4, 8, 15)))
  frame = List.filled_by(3, y => cells.row_where(x => (x * x + y) % 7 != 1))
  expect scan(frame, cup) == plain.scan(frame, cup)
}
