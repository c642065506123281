// Why the leader at the front of the heap is the next pick, if it's still clear.

part of fast_picks

spec fn is_far(spots: [Point], x: Int, y: Int, spacing: Int) -> Bool {
  every spot in spots { distance(x, y, spot.x, spot.y) >= spacing }
}

spec fn is_removed(before: [U128], after: [U128], column: Int, row: Int, spacing: Int) -> Bool {
  after.size == before.size and every y in 0..after.size, x in 0..row_width {
    is_set(after[y], x) == (is_set(before[y], x) and distance(x, y, column, row) >= spacing)
  }
}

// Whether the rows have just the map's cells that are clear.
spec fn shows_clear(clear: [U128], map: SealMap, request: Request, kept: [Pick]) -> Bool {
  clear.size == map.clearance.rows.size and every row in 0..clear.size, column in 0..row_width {
    is_set(clear[row], column) == request.is_clear(map.left + column, map.top + row, kept)
  }
}

spec fn is_safe(request: Request, seal: Candidate) -> Bool {
  is_measured(request.frame, request.cup, seal) and seal.margin >= request.settings.tolerance
}

// Whether a seal is in an offset's row, and the offset doesn't come before it.
spec fn leads(request: Request, seal: Candidate, x: Int, y: Int) -> Bool {
  seal.y == y and not precedes(request.frame, request.cup, x, y, seal.x, seal.y)
}

// Whether `best` is clear and leads each open offset in row y, or is none and there are none.
spec fn is_leader(best: Candidate?, request: Request, kept: [Pick], y: Int) -> Bool {
  (if best is some(seal) {
    is_safe(request, seal) and request.is_clear(seal.x, seal.y, kept)
  })
    and every x: Int {
      if request.is_open(x, y, kept) { best is some(seal) and leads(request, seal, x, y) }
    }
}

// Whether each open offset above row `end` has a leader. That may no longer be clear itself.
spec fn are_leaders(leaders: [Candidate], request: Request, kept: [Pick], end: Int) -> Bool {
  (every seal in leaders { is_safe(request, seal) }) and every x: Int, y: Int {
    if y < end and request.is_open(x, y, kept) {
      any seal in leaders { leads(request, seal, x, y) }
    }
  }
}

spec fn with_best(leaders: [Candidate], best: Candidate?) -> [Candidate] {
  if best is some(seal) { leaders + [seal] } else { leaders }
}

proof fn seals_are_on_the_map(map: SealMap) {
  claim every x: Int, y: Int {
    if lies_flat(map.frame, map.cup.rim, x, y) {
      0 <= x - map.left < row_width and 0 <= y - map.top < map.clearance.rows.size
    }
  }
}

proof fn a_row_is_led(
  map: SealMap,
  request: Request,
  kept: [Pick],
  clear: [U128],
  row: Size,
  best: Candidate?,
) {
  require request.frame == map.frame, request.cup == map.cup
  require shows_clear(clear, map, request, kept), row < clear.size
  require map.is_best(best, clear[row], row, request.settings.tolerance, row_width)
  claim is_leader(best, request, kept, map.top + row)
}

proof fn one_more_row(
  request: Request,
  kept: [Pick],
  y: Int,
  best: Candidate?,
  before: [Candidate],
  after: [Candidate],
) {
  require are_leaders(before, request, kept, y), is_leader(best, request, kept, y)
  require is_permutation(after, with_best(before, best))
  claim are_leaders(after, request, kept, y + 1)

  prove if best is some(seal) { after.has(seal) }
}

proof fn the_front_is_next(
  request: Request,
  kept: [Pick],
  leaders: [Candidate],
  front: Candidate,
  end: Int,
) {
  require are_leaders(leaders, request, kept, end), leaders.has(front)
  require every x: Int, y: Int {
    if lies_flat(request.frame, request.cup.rim, x, y) { y < end }
  }

  require every seal in leaders { not goes_first(seal, front) }
  require request.is_clear(front.x, front.y, kept)
  require if kept.is_empty() { not request.keeps_target() }
  claim request.is_next(front.pick(), kept)
}

// Before the first pick every leader is clear, so the front one has the best score that's open.
proof fn the_front_decides_on_the_target(
  request: Request,
  leaders: [Candidate],
  first: Candidate?,
  aimed: Candidate?,
  end: Int,
) {
  require are_leaders(leaders, request, [], end)
  require every seal in leaders { request.is_clear(seal.x, seal.y, []) }
  require every x: Int, y: Int {
    if lies_flat(request.frame, request.cup.rim, x, y) { y < end }
  }

  require if first is some(front) {
    leaders.has(front) and every seal in leaders { not goes_first(seal, front) }
  } else {
    leaders.is_empty()
  }

  require (aimed is not none)
    == (request.target is some(spot) and request.is_open(spot.x, spot.y, []))
  require if aimed is some(seal) {
    is_safe(request, seal) and request.target == Point { x: seal.x, y: seal.y }
  }

  claim request.keeps_target()
    == (aimed is some(seal) and first is some(front) and seal.score >= front.score)
  claim if aimed is some(seal) and request.keeps_target() { request.is_next(seal.pick(), []) }
}

proof fn a_pick_is_cleared(
  map: SealMap,
  request: Request,
  kept: [Pick],
  pick: Pick,
  before: [U128],
  after: [U128],
) {
  require shows_clear(before, map, request, kept)
  require is_removed(before, after, pick.x - map.left, pick.y - map.top, request.settings.spacing)
  claim shows_clear(after, map, request, kept + [pick])
}

proof fn a_leader_is_replaced(
  request: Request,
  kept_before: [Pick],
  kept: [Pick],
  front: Candidate,
  best: Candidate?,
  before: [Candidate],
  others: [Candidate],
  after: [Candidate],
  end: Int,
) {
  require kept == kept_before or kept == kept_before + [front.pick()]
  require are_leaders(before, request, kept_before, end), is_leader(best, request, kept, front.y)
  require is_permutation(others + [front], before), is_permutation(after, with_best(others, best))
  claim are_leaders(after, request, kept, end)

  prove every seal in others { before.has(seal) and after.has(seal) }
  prove if best is some(seal) { after.has(seal) }
}
