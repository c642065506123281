// Chooses picks without sorting the seals, since only a few of them are usually wanted.

part proofs/fast_picks

import u128 { U128 }
import ./cells { is_set, row_width }
import ./cups { Cup }
import ./fast
import ./pick_rules { Request, distance, is_measured, margin_at, precedes }
import ./picks { Candidate, Pick, Point, Settings }
import ./plain_picks
import ./rules { is_flat, lies_flat }
import ./seal_map { SealMap, goes_first }

// A cell of the map is clear until a failed spot or a pick is too close to it. The next pick is
// always the best seal that's still clear, and so it's the best of its own row. Only the target
// can go ahead of it.
pub fn choose(
  frame: [U128],
  cup: Cup,
  settings: Settings,
  failed: [Point],
  target: Point?,
) -> List<Pick> {
  spec request = Request { frame, cup, settings, failed, target }

  claim same as plain_picks.choose
  claim request.is_answered_by(result)
  claim never panics

  seals = fast.scan(frame, cup)
  kept = if seals.is_empty() {
    List<Pick>()
  } else {
    choose_on(SealMap.new(frame, cup, seals), settings, failed, target)
  }

  proof pick_rules.only_one_answer(
    request,
    kept,
    plain_picks.choose(frame, cup, settings, failed, target),
  )
  kept
}

fn choose_on(map: SealMap, settings: Settings, failed: [Point], target: Point?) -> List<Pick> {
  spec request = Request { frame: map.frame, cup: map.cup, settings, failed, target }

  claim request.is_answered_by(result)

  Settings { count, tolerance, spacing } = settings
  var clear = clear_of(map, failed, spacing), kept = List<Pick>()
  prove shows_clear(clear, map, request, kept)

  // Each row has one leader. If a pick is too close to that, it's replaced once it's at the front.
  var leaders = Heap<Candidate>()
  for row in 0..clear.size {
    invariant is_heap(leaders.items(), goes_first)
    invariant are_leaders(leaders.items(), request, kept, map.top + row)
    invariant every seal in leaders.items() { request.is_clear(seal.x, seal.y, kept) }

    spec before = leaders.items()
    best = map.best_of(clear[row], row, tolerance)
    if best is some(seal) { leaders.push(seal, goes_first) }
    proof a_row_is_led(map, request, kept, clear, row, best)
    proof one_more_row(request, kept, map.top + row, best, before, leaders.items())
  }

  proof seals_are_on_the_map(map)

  // The front leader would be the first pick, so the target is kept if it scores as much.
  aimed = if target is some(spot) { open_seal_at(map, clear, spot, tolerance) } else { none }
  first = leaders.peek()
  proof the_front_decides_on_the_target(
    request,
    leaders.items(),
    first,
    aimed,
    map.top + clear.size,
  )
  if count > 0 and aimed is some(seal) and first is some(front) and seal.score >= front.score {
    // It's kept like any pick, so the same two lemmas show that the list and `clear` stay right.
    proof pick_rules.can_keep(request, kept, seal.pick())
    kept.push(seal.pick())
    spec clear_before = clear
    remove_near(edit clear, seal.x - map.left, seal.y - map.top, spacing)
    proof a_pick_is_cleared(map, request, [], seal.pick(), clear_before, clear)
  }

  while kept.size < count {
    invariant kept.size <= count and request.begins_with(kept)
    invariant if kept.is_empty() and count > 0 { not request.keeps_target() }
    invariant shows_clear(clear, map, request, kept)
    invariant is_heap(leaders.items(), goes_first)
    invariant are_leaders(leaders.items(), request, kept, map.top + clear.size)

    // Each pass keeps a pick, or else drops a leader that's no longer clear.
    decreases (
      count - kept.size,
      leaders.items().count(seal => not request.is_clear(seal.x, seal.y, kept)),
    )

    spec before = leaders.items()
    spec kept_before = kept
    seal = leaders.pop(goes_first) else break
    spec others = leaders.items()
    prove before.has(seal) and is_measured(map.frame, map.cup, seal)
    (column, row) = (seal.x - map.left, seal.y - map.top)
    prove is_flat(map.clearance.rows, column, row)
    prove is_set(clear[row], column) == request.is_clear(seal.x, seal.y, kept)
    if cells.has(clear[row], column) {
      proof the_front_is_next(request, kept, before, seal, map.top + clear.size)
      proof pick_rules.can_keep(request, kept, seal.pick())
      kept.push(seal.pick())
      spec clear_before = clear
      remove_near(edit clear, column, row, spacing)
      proof a_pick_is_cleared(map, request, kept_before, seal.pick(), clear_before, clear)
    }

    best = map.best_of(clear[row], row, tolerance)
    if best is some(next) { leaders.push(next, goes_first) }
    proof a_row_is_led(map, request, kept, clear, row, best)
    proof a_leader_is_replaced(
      request,
      kept_before,
      kept,
      seal,
      best,
      before,
      others,
      leaders.items(),
      map.top + clear.size,
    )
  }

  kept
}

// The seal at an offset that may be far outside the map, if it's clear and has enough margin.
fn open_seal_at(map: SealMap, clear: [U128], spot: Point, tolerance: Int) -> Candidate? {
  require clear.size == map.clearance.rows.size
  claim (result is not none)
    == (lies_flat(map.frame, map.cup.rim, spot.x, spot.y)
      and margin_at(map.frame, map.cup, spot.x, spot.y) >= tolerance
      and is_flat(clear, spot.x - map.left, spot.y - map.top))
  claim if result is some(seal) {
    seal.x == spot.x and seal.y == spot.y and is_measured(map.frame, map.cup, seal)
  }

  if not (map.left <= spot.x < map.left + row_width and map.top <= spot.y < map.top + clear.size) {
    return none
  }

  (column, row) = (spot.x - map.left, spot.y - map.top)
  map.best_of(cells.both(clear[row], cells.with_cell(u128.zero, column)), row, tolerance)
}

// The map's cells that are far enough from every failed spot.
fn clear_of(map: SealMap, failed: [Point], spacing: Int) -> List<U128> {
  require spacing >= 1
  claim result.size == map.clearance.rows.size
  claim every row in 0..result.size, column in 0..row_width {
    is_set(result[row], column) == is_far(failed, map.left + column, map.top + row, spacing)
  }

  var clear = List.filled(map.clearance.rows.size, u128.max_value)
  for spot in failed {
    remove_near(edit clear, i128(spot.x) - map.left, i128(spot.y) - map.top, spacing)
  }

  clear
}

// Removes the cells that are closer than `spacing` to one which may be far outside the rows.
fn remove_near(edit rows: [U128], column: i128, row: i128, spacing: Int) {
  require spacing >= 1, -(1 << 64) <= column <= 1 << 64, -(1 << 64) <= row <= 1 << 64
  claim is_removed(old rows, rows, column, row, spacing)

  (left, right) = near_range(column, spacing, row_width)
  (top, bottom) = near_range(row, spacing, rows.size)
  near = cells.without(cells.window(u128.max_value, -left), cells.window(u128.max_value, -right))
  prove every x in 0..row_width { is_set(near, x) == (left <= x < right) }
  for y in top..bottom { rows[y] = cells.without(rows[y], near) }
}

// The start and the end of the numbers in `0..size` that are closer than `spacing` to `middle`.
inline fn near_range(middle: i128, spacing: Int, size: Size) -> (Size, Size) {
  (Size(min(max(middle - spacing + 1, 0), size)), Size(min(max(middle + spacing, 0), size)))
}
