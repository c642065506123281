// Why peeling finds the margins, and counting finds how far a column goes on.

part of clearance

// Whether `core` has just the cells whose margin is at least this.
spec fn is_core(rows: [U128], core: [U128], margin: Int) -> Bool {
  core.size == rows.size and every y in 0..rows.size, x in 0..row_width {
    is_set(core[y], x) == is_set_within(rows, x, y, :all_directions, margin)
  }
}

spec fn three_squares(rows: [U128], x: Int, y: Int, margin: Int) -> Bool {
  is_set_within(rows, x - 1, y, :all_directions, margin)
    and is_set_within(rows, x, y, :all_directions, margin)
    and is_set_within(rows, x + 1, y, :all_directions, margin)
}

proof fn core_has_three(rows: [U128], core: [U128], x: Int, y: Int, margin: Int) {
  require margin >= 0, is_core(rows, core, margin)
  claim has_three(core, x, y) == three_squares(rows, x, y, margin)

  prove every near_x in x - 1..=x + 1 {
    is_set_at(core, near_x, y) == is_set_within(rows, near_x, y, :all_directions, margin)
  }
}

proof fn peeling_takes_a_step(rows: [U128], outer: [U128], inner: [U128], margin: Int) {
  require margin >= 0, is_core(rows, outer, margin), is_peeled(outer, inner)
  claim is_core(rows, inner, margin + 1)

  prove every y in 0..rows.size, x in 0..row_width {
    is_set(inner[y], x) == is_set_within(rows, x, y, :all_directions, margin + 1)
  } by {
    core_has_three(rows, outer, x, y - 1, margin)
    core_has_three(rows, outer, x, y, margin)
    core_has_three(rows, outer, x, y + 1, margin)
  }
}

proof fn the_nearer_end_counts(rows: [U128], x: Int, y: Int, above: Int, below: Int) {
  require is_count(rows, x, y, above), is_count(rows.reversed(), x, rows.size - 1 - y, below)
  claim if is_set_at(rows, x, y) { is_clearance(rows, x, y, :up_and_down, min(above, below)) }

  prove not is_set_at(rows, x, y + below + 1)
}
