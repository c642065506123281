// Why every row that has an open seal always has a leader.

part of selection

proof fn seals_are_on_the_map(map: SealMap) {
  claim every x: Int, y: Int {
    if lies_flat(map.frame, map.cup.rim, x, y) {
      0 <= x - map.left < row_width and 0 <= y - map.top < map.clearance.rows.size
    }
  }
}

proof fn other_rows_are_still_led(
  request: Request,
  kept: [Pick],
  front: Candidate,
  before: [Candidate],
  others: [Candidate],
) {
  require is_permutation(others + [front], before)
  claim every seal in others { before.has(seal) }
  claim every y: Int {
    if y != front.y and is_led(before, request, kept, y) { is_led(others, request, kept, y) }
  }
}
