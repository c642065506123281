// Keeps track of which seals can still be picked, and finds the best of them.

part proofs/selection

import u128 { U128 }
import ./cells { is_set, is_set_at, row_width }
import ./pick_rules { Request, distance, is_measured, precedes }
import ./picks { Candidate, Pick, Point, Settings }
import ./rules { lies_flat }
import ./seal_map { SealMap, goes_first }

// The picks so far, and what's left to pick from. A cell of the map is clear until a failed spot or
// a pick is too close to it. A seal is open if it's clear, and its margin is at least the
// tolerance.
//
// The best open seal is also the best of its own row, so only those leaders are kept in order. One
// that's no longer clear stays in the heap until it reaches the front, and is replaced then.
pub type Selection {
  map: SealMap,
  settings: Settings,
  clear: List<U128>,
  leaders: Heap<Candidate>,
  pub readonly kept: List<Pick>,
  pub readonly request: ProofOnly<Request>,
} where clear.size == map.clearance.rows.size
  claim @request.settings == @settings and shows_clear(@clear, @map, @request, @kept)
  claim are_leaders(@leaders, @request)
  claim every y: Int { is_led(@leaders.items(), @request, @kept, y) }

// Whether the map is the request's, and the rows have just its cells that are clear.
spec fn shows_clear(clear: [U128], map: SealMap, request: Request, kept: [Pick]) -> Bool {
  request.frame == map.frame
    and request.cup == map.cup
    and clear.size == map.clearance.rows.size
    and every row in 0..clear.size, column in 0..row_width {
      is_set(clear[row], column) == request.is_clear(map.left + column, map.top + row, kept)
    }
}

// Whether a seal is measured rightly, and its margin is at least the tolerance.
spec fn is_safe(request: Request, seal: Candidate) -> Bool {
  is_measured(request.frame, request.cup, seal) and seal.margin >= request.settings.tolerance
}

// Whether the leaders are in order, and would each be open if nothing were near them.
spec fn are_leaders(leaders: Heap<Candidate>, request: Request) -> Bool {
  is_heap(leaders.items(), goes_first) and every seal in leaders.items() { is_safe(request, seal) }
}

// Whether each open offset in row y has a leader there, which it doesn't come before.
spec fn is_led(leaders: [Candidate], request: Request, kept: [Pick], y: Int) -> Bool {
  every x: Int {
    if request.is_open(x, y, kept) {
      any seal in leaders {
        seal.y == y and not precedes(request.frame, request.cup, x, y, seal.x, y)
      }
    }
  }
}

// The number of leaders that are no longer clear.
spec fn stale_count(leaders: Heap<Candidate>, request: Request, kept: [Pick]) -> Int {
  leaders.items().count(seal => not request.is_clear(seal.x, seal.y, kept))
}

pub fn Selection.new(
  take map: SealMap,
  settings: Settings,
  failed: [Point],
  request: ProofOnly<Request>,
) -> Selection {
  proved require request.frame == map.frame and request.cup == map.cup
  proved require request.settings == settings and request.failed == failed
  claim result.request == request and result.kept.is_empty()

  var clear = List.filled(map.clearance.rows.size, u128.max_value)
  for at, spot in failed {
    invariant shows_clear(clear, map, Request { ..request, failed: failed[..at] }, [])

    remove_near(edit clear, i128(spot.x) - map.left, i128(spot.y) - map.top, settings.spacing)
  }

  var leaders = Heap<Candidate>()
  for row in 0..clear.size {
    invariant every y in map.top..map.top + row { is_led(leaders.items(), request, [], y) }

    add_leader(edit leaders, map, clear, row, settings.tolerance, request, proof_only([]))
  }

  proof seals_are_on_the_map(map)
  Selection { map, settings, clear, leaders, kept: [], request }
}

// Returns the open seal that's first in order, or none if no seal is open.
pub inline fn Selection.find_best(edit self) -> Candidate? {
  claim @request == old @request and @kept == old @kept
  claim if result is some(best) {
    is_safe(@request, best) and @request.is_clear(best.x, best.y, @kept)
  }

  claim every x: Int, y: Int {
    if @request.is_open(x, y, @kept) {
      result is some(best) and not precedes(@request.frame, @request.cup, x, y, best.x, best.y)
    }
  }

  loop {
    invariant are_leaders(@leaders, @request)
    invariant every y: Int { is_led(@leaders.items(), @request, @kept, y) }
    decreases stale_count(@leaders, @request, @kept)

    spec before = @leaders.items()
    front = try @leaders.peek()
    prove before.has(front) and is_safe(@request, front)
    (column, row) = (front.x - @map.left, front.y - @map.top)
    prove is_set_at(@map.clearance.rows, column, row)
    prove is_set(@clear[row], column) == @request.is_clear(front.x, front.y, @kept)
    if cells.has(@clear[row], column) { return front }

    @leaders.pop(goes_first)
    proof other_rows_are_still_led(@request, @kept, front, before, @leaders.items())
    add_leader(edit @leaders, @map, @clear, row, @settings.tolerance, @request, proof_only(@kept))
  }
}

// Returns the seal at an offset if it's open. The offset may be far outside the map.
pub fn Selection.open_seal_at(self, offset: Point) -> Candidate? {
  claim (result is not none) == @request.is_open(offset.x, offset.y, @kept)
  claim if result is some(seal) {
    seal.x == offset.x and seal.y == offset.y and is_safe(@request, seal)
  }

  (left, top) = (@map.left, @map.top)
  if not (left <= offset.x < left + row_width and top <= offset.y < top + @clear.size) {
    return none
  }

  (column, row) = (offset.x - left, offset.y - top)
  @map.best_of(
    cells.both(@clear[row], cells.with_cell(u128.zero, column)),
    row,
    @settings.tolerance,
  )
}

// Makes a seal the next pick, after which no seal that's closer than the spacing is open.
pub inline fn Selection.keep(edit self, seal: Candidate) {
  claim @request == old @request and @kept == old @kept + [seal.pick()]

  @kept.push(seal.pick())
  remove_near(edit @clear, i128(seal.x) - @map.left, i128(seal.y) - @map.top, @settings.spacing)
}

pub fn Selection.into_picks(take self) -> List<Pick> { @kept }

// Adds a row's best open seal to the leaders, if it has any.
inline fn add_leader(
  edit leaders: Heap<Candidate>,
  map: SealMap,
  clear: [U128],
  row: Size,
  tolerance: Int,
  request: ProofOnly<Request>,
  kept: ProofOnly<List<Pick>>,
) {
  require row < clear.size, clear.size == map.clearance.rows.size
  proved require shows_clear(clear, map, request, kept) and tolerance == request.settings.tolerance
  proved require are_leaders(leaders, request)
  claim are_leaders(leaders, request)
  claim every y: Int {
    if y == map.top + row or is_led((old leaders).items(), request, kept, y) {
      is_led(leaders.items(), request, kept, y)
    }
  }

  claim stale_count(leaders, request, kept) == stale_count(old leaders, request, kept)

  if map.best_of(clear[row], row, tolerance) is some(seal) { leaders.push(seal, goes_first) }
}

spec fn is_removed(before: [U128], after: [U128], column: Int, row: Int, spacing: Int) -> Bool {
  after.size == before.size and every y in 0..after.size, x in 0..row_width {
    is_set(after[y], x) == (is_set(before[y], x) and distance(x, y, column, row) >= spacing)
  }
}

// Removes the cells that are closer than `spacing` to one which may be far outside the rows.
fn remove_near(edit rows: [U128], column: i128, row: i128, spacing: Int) {
  require spacing >= 1, -(1 << 64) <= column <= 1 << 64, -(1 << 64) <= row <= 1 << 64
  claim is_removed(old rows, rows, column, row, spacing)

  (left, right) = near_range(column, spacing, row_width)
  (top, bottom) = near_range(row, spacing, rows.size)
  near = cells.without(cells.window(u128.max_value, -left), cells.window(u128.max_value, -right))
  prove every x in 0..row_width { is_set(near, x) == (left <= x < right) }
  for y in top..bottom { rows[y] = cells.without(rows[y], near) }
}

// The start and the end of the numbers in `0..size` that are closer than `spacing` to `middle`.
inline fn near_range(middle: i128, spacing: Int, size: Size) -> (Size, Size) {
  (Size(min(max(middle - spacing + 1, 0), size)), Size(min(max(middle + spacing, 0), size)))
}
