// Chooses picks without sorting the seals, since only a few of them are usually wanted.

import u128 { U128 }
import ./cells { row_width }
import ./cups { Cup }
import ./fast
import ./picks { Candidate, Pick, Point, Settings }
import ./seal_map { SealMap, goes_first }

// A seal is open until a failed spot or a pick is too close to it. The next pick is always the best
// seal that's still open, and so it's the best of its own row.
pub fn choose(frame: [U128], cup: Cup, settings: Settings, failed: [Point]) -> List<Pick> {
  Settings { count, tolerance, spacing } = settings
  seals = fast.scan(frame, cup)
  if seals.is_empty() { return [] }

  map = SealMap.new(frame, cup, seals)
  var open = List.filled(frame.size, u128.max_value)
  for spot in failed {
    close_around(edit open, i128(spot.x) - map.left, i128(spot.y) - map.top, spacing)
  }

  // Each row has one leader. If a pick closes that, it's only replaced once it reaches the front.
  var leaders = Heap<Candidate>()
  for row, open_seals in open {
    if map.best_of(open_seals, row, tolerance) is some(best) { leaders.push(best, goes_first) }
  }

  var kept = List<Pick>()
  while kept.size < count {
    seal = leaders.pop(goes_first) else break
    (column, row) = (seal.x - map.left, seal.y - map.top)
    if cells.has(open[row], column) {
      kept.push(seal.pick())
      close_around(edit open, column, row, spacing)
    }

    if map.best_of(open[row], row, tolerance) is some(best) { leaders.push(best, goes_first) }
  }

  kept
}

// Clears the cells that are closer than `spacing` to one which may be far outside the rows.
fn close_around(edit open: [U128], column: i128, row: i128, spacing: Int) {
  (left, right) = near_range(column, spacing, row_width)
  (top, bottom) = near_range(row, spacing, open.size)
  near = cells.without(u128.max_value.shl(left), u128.max_value.shl(right))
  for y in top..bottom { open[y] = cells.without(open[y], near) }
}

// The start and the end of the numbers in `0..size` that are closer than `spacing` to `middle`.
fn near_range(middle: i128, spacing: Int, size: Size) -> (Size, Size) {
  (Size(min(max(middle - spacing + 1, 0), size)), Size(min(max(middle + spacing, 0), size)))
}
