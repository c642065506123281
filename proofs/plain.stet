// Why the plain scan misses no seal.

part of plain

// No offset outside the ranges that find_seals tries can seal, since the rim has at least one cell.
proof fn seals_overlap_the_frame(frame: [U128], cup: Cup) {
  claim every x: Int, y: Int {
    if lies_flat(frame, cup.rim, x, y) {
      -row_width < x < row_width and -cup.rim.size < y < frame.size
    }
  }

  row = cup.rim.find_where(rim => rim != u128.zero) else return
  prove is_set(cup.rim[row], cells.first(cup.rim[row]))
}
