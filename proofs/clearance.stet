// Why peeling finds the margins, and counting finds how far a column goes on.

part of clearance

// Whether `core` has just the cells whose margin is at least this.
spec fn is_core(rows: [U128], core: [U128], margin: Int) -> Bool {
  core.size == rows.size and every y in 0..rows.size, x in 0..row_width {
    is_set(core[y], x) == is_set_within(rows, x, y, :all_directions, margin)
  }
}

// Whether the margins that are below `end` have been found.
spec fn has_margins(rows: [U128], margins: [[u8; row_width]], end: Int) -> Bool {
  margins.size == rows.size and every y in 0..rows.size, x in 0..row_width {
    if is_set(rows[y], x) and not is_set_within(rows, x, y, :all_directions, end) {
      is_clearance(rows, x, y, :all_directions, margins[y][x])
    }
  }
}

// Whether the layer's cells have been given their margin, in the rows above `end`.
spec fn is_marked(
  before: [[u8; row_width]],
  after: [[u8; row_width]],
  outer: [U128],
  inner: [U128],
  margin: Int,
  end: Int,
) -> Bool {
  after.size == before.size and every y in 0..after.size, x in 0..row_width {
    after[y][x]
      == if y < end and is_set_at(outer, x, y) and not is_set_at(inner, x, y) {
        margin
      } else {
        Int(before[y][x])
      }
  }
}

spec fn three_squares(rows: [U128], x: Int, y: Int, margin: Int) -> Bool {
  is_set_within(rows, x - 1, y, :all_directions, margin)
    and is_set_within(rows, x, y, :all_directions, margin)
    and is_set_within(rows, x + 1, y, :all_directions, margin)
}

proof fn core_has_three(rows: [U128], core: [U128], x: Int, y: Int, margin: Int) {
  require margin >= 0, is_core(rows, core, margin)
  claim has_three(core, x, y) == three_squares(rows, x, y, margin)

  prove every near_x in x - 1..=x + 1 {
    is_set_at(core, near_x, y) == is_set_within(rows, near_x, y, :all_directions, margin)
  }
}

proof fn peeling_takes_a_step(rows: [U128], outer: [U128], inner: [U128], margin: Int) {
  require margin >= 0, is_core(rows, outer, margin), is_peeled(outer, inner)
  claim is_core(rows, inner, margin + 1)

  prove every y in 0..rows.size, x in 0..row_width {
    is_set(inner[y], x) == is_set_within(rows, x, y, :all_directions, margin + 1)
  } by {
    core_has_three(rows, outer, x, y - 1, margin)
    core_has_three(rows, outer, x, y, margin)
    core_has_three(rows, outer, x, y + 1, margin)
  }
}

// Whether just this many cells are set straight above column x of row y.
spec fn is_count(rows: [U128], x: Int, y: Int, count: Int) -> Bool {
  0 <= count <= y
    and (every above in y - count..y { is_set_at(rows, x, above) })
    and not is_set_at(rows, x, y - count - 1)
}

// Whether the rows above `end` have been counted.
spec fn has_counts(rows: [U128], counts: [[Size; row_width]], end: Int) -> Bool {
  every y in 0..min(end, counts.size), x in 0..row_width { is_count(rows, x, y, counts[y][x]) }
}

proof fn the_nearer_end_counts(rows: [U128], x: Int, y: Int, above: Int, below: Int) {
  require is_count(rows, x, y, above), is_count(rows.reversed(), x, rows.size - 1 - y, below)
  claim if is_set_at(rows, x, y) { is_clearance(rows, x, y, :up_and_down, min(above, below)) }

  prove not is_set_at(rows, x, y + below + 1)
}
