// Makes the frames that a planner's camera sees, and the cups that it tries on them. The tests
// share these with the benchmarks.

import random { Rng }
import u128 { U128 }
import ../suction { Cup, row_width }

pub fn cups() -> List<Cup> { [Cup.round(8, 1), Cup.round(16, 2), Cup.round(32, 3)] }

// Seven frames in ten show a tote of parcels, two show crumpled bags and one shows a large carton.
pub fn stream(count: Size) -> List<List<U128>> {
  var rng = random.new(1)
  List.filled_by(count, i => {
    height = between(edit rng, 96, 480)
    match i % 10 {
      2 | 7 => speckled(edit rng, height, broken_one_in: 4)
      5 => large_carton(edit rng, height)
      else => tote(edit rng, height)
    }
  })
}

pub fn speckled(edit rng: Rng, height: Size, broken_one_in: Int) -> List<U128> {
  List.filled_by(height, _ => suction.row_where(_ => rng.below(broken_one_in) != 0))
}

// The carton of the cases that were worked out by hand. `is_broken` is only asked about its cells.
pub fn carton_with(is_broken: fn(Int, Int) -> Bool) -> List<U128> {
  List.filled_by(96, y => {
    suction.row_where(x => 30 <= x <= 89 and 20 <= y <= 69 and not is_broken(x, y))
  })
}

// A row with one run of cells, which is cut short if it reaches the row's end.
pub fn stretch(start: Int, length: Int) -> U128 {
  u128.max_value.shr(row_width - length).shl(start)
}

// The carton fills the frame, but for a narrow border.
fn large_carton(edit rng: Rng, height: Size) -> List<U128> {
  var frame = List.filled(height, u128.zero)
  border = between(edit rng, 1, 6)
  paint(edit frame, border, border, row_width - 2 * border, height - 2 * border, is_flat: true)
  add_strays(edit rng, edit frame, one_in: between(edit rng, 200, 2000))
  frame
}

fn tote(edit rng: Rng, height: Size) -> List<U128> {
  var frame = List.filled(height, u128.zero)
  for _ in 0..between(edit rng, 3, 25) { add_parcel(edit rng, edit frame) }
  add_strays(edit rng, edit frame, one_in: 1000)
  frame
}

// A parcel covers whatever was there before.
fn add_parcel(edit rng: Rng, edit frame: [U128]) {
  (width, height) = (between(edit rng, 20, 70), between(edit rng, 20, 70))
  (left, top) = (rng.below(row_width - width + 1), rng.below(frame.size - height + 1))

  // Its edge is broken all around, and here and there the break is a cell deeper.
  paint(edit frame, left, top, width, height, is_flat: false)
  paint(edit frame, left + 1, top + 1, width - 2, height - 2, is_flat: true)
  for _ in 0..(width + height) / 16 {
    (x, y) = (left + rng.below(width), top + rng.below(height))
    paint(edit frame, x, if rng.below(2) == 0 { top + 1 } else { top + height - 2 }, 1, 1, false)
    paint(edit frame, if rng.below(2) == 0 { left + 1 } else { left + width - 2 }, y, 1, 1, false)
  }

  // One in three has a seam.
  match rng.below(6) {
    0 => paint(edit frame, left + width / 2, top, 1, height, is_flat: false)
    1 => paint(edit frame, left, top + height / 2, width, 1, is_flat: false)
    else => {}
  }

  for _ in 0..rng.below(3) {
    (across, down) = (between(edit rng, 2, 5), between(edit rng, 2, 5))
    (x, y) = (left + rng.below(width - across), top + rng.below(height - down))
    paint(edit frame, x, y, across, down, is_flat: false)
  }
}

fn add_strays(edit rng: Rng, edit frame: [U128], one_in: Int) {
  for _ in 0..frame.size * row_width / one_in {
    paint(edit frame, rng.below(row_width), rng.below(frame.size), 1, 1, is_flat: false)
  }
}

fn paint(edit frame: [U128], left: Int, top: Int, width: Int, height: Int, is_flat: Bool) {
  cells = stretch(left, width)
  for edit row in frame[top..top + height] {
    row = if is_flat { row.bit_or(cells) } else { row.bit_and(cells.bit_not()) }
  }
}

fn between(edit rng: Rng, low: Int, high: Int) -> Int { low + rng.below(high - low + 1) }
