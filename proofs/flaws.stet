// Why counting flaws gives a seal's score, and why a run of seals only has to be counted once.

part of flaws

proof fn rotating_finds_the_window(row: U128, x: Int) {
  spec left = if x & 64 == 0 { row.low } else { row.high }
  spec right = if x & 64 == 0 { row.high } else { row.low }

  require -row_width < x < 2 * row_width

  claim funnel(left, right, x & 63) & cells.window(u128.max_value, x).low
    == cells.window(row, x).low
}

proof fn blank_words_have_no_flaws(frame: [U128], shape: [u64], x: Int, y: Int, rows: Int) {
  require every word in shape { word == 0 }
  claim flaws_in_words(frame, shape, x, y, rows) == 0
}

proof fn halves_add_up(frame: [U128], shape: Halves, x: Int, y: Int, rows: Int) {
  require shape.top == 0, 0 <= rows <= shape.low.size, -row_width < x < row_width
  claim flaws_in_words(frame, shape.low, x, y, rows)
      + flaws_in_words(frame, shape.high, x + 64, y, rows)
    == flaws_in_rows(frame, shape.source, x, y, rows)
  claim if rows >= shape.source.size {
    flaws_in_rows(frame, shape.source, x, y, rows) == flaw_count(frame, shape.source, x, y)
  }

  if rows > 0 {
    halves_add_up(frame, shape, x, y, rows - 1)
    words_add_up(frame, row_or_blank(shape.source, rows - 1), x, y + rows - 1)
  }
}

proof fn words_add_up(frame: [U128], shape_row: U128, x: Int, y: Int) {
  require -row_width < x < row_width
  claim flaws_in_word(frame, shape_row.low, x, y) + flaws_in_word(frame, shape_row.high, x + 64, y)
    == flaws_in_row(frame, shape_row, x, y, row_width)

  flat = cells.window(row_or_blank(frame, y), x)
  flaws = cells.without(shape_row, flat)
  prove flat.high == cells.window(row_or_blank(frame, y), x + 64).low
  counts_flaw_cells(frame, shape_row, x, y, flaws, row_width)
  prove cells.count(flaws) == flaws.low.count_ones() + flaws.high.count_ones() by {
    unfold cells.count
  }
}

proof fn counts_flaw_cells(
  frame: [U128],
  shape_row: U128,
  x: Int,
  y: Int,
  flaws: U128,
  columns: Int,
) {
  require every column in 0..columns {
    is_set(flaws, column) == (is_set(shape_row, column) and not is_flat(frame, x + column, y))
  }

  claim flaws_in_row(frame, shape_row, x, y, columns)
    == range_list(0, columns).count(column => is_set(flaws, column))
}

// Where the rim seals, the only cells of the mask that don't score are its flaws.
proof fn flaws_cost_a_point(frame: [U128], cup: Cup, inside: [U128], x: Int, y: Int) {
  require is_inside_of(inside, cup), lies_flat(frame, cup.rim, x, y)
  claim flat_count(frame, cup.mask, x, y) + flaw_count(frame, inside, x, y)
    == cell_count(cup.mask, cup.mask.size)

  rows_score_or_are_flawed(frame, cup, inside, x, y, inside.size)
}

proof fn rows_score_or_are_flawed(
  frame: [U128],
  cup: Cup,
  inside: [U128],
  x: Int,
  y: Int,
  rows: Int,
) {
  require is_inside_of(inside, cup), lies_flat(frame, cup.rim, x, y), 0 <= rows <= inside.size
  claim range_list(0, rows).sum(row => flat_count_in_row(frame, cup.mask[row], x, y + row))
      + flaws_in_rows(frame, inside, x, y, rows)
    == cell_count(cup.mask, rows)

  if rows > 0 {
    rows_score_or_are_flawed(frame, cup, inside, x, y, rows - 1)
    cells_score_or_are_flawed(
      frame,
      cup.mask[rows - 1],
      inside[rows - 1],
      x,
      y + rows - 1,
      row_width,
    )
  }
}

proof fn cells_score_or_are_flawed(
  frame: [U128],
  mask: U128,
  inside: U128,
  x: Int,
  y: Int,
  columns: Int,
) {
  require every column in 0..columns {
    if not is_flat(frame, x + column, y) { is_set(mask, column) == is_set(inside, column) }
  }

  claim range_list(0, columns)
        .count(column => is_set(mask, column) and is_flat(frame, x + column, y))
      + flaws_in_row(frame, inside, x, y, columns)
    == range_list(0, columns).count(column => is_set(mask, column))
}

proof fn flat_shapes_have_no_flaws(frame: [U128], shape: [U128], x: Int, y: Int) {
  claim flaw_count(frame, shape, x, y) >= 0
  claim (flaw_count(frame, shape, x, y) == 0) == lies_flat(frame, shape, x, y)

  prove every row in 0..shape.size {
    (flaws_in_row(frame, shape[row], x, y + row, row_width) == 0) == every column in 0..row_width {
      if is_set(shape[row], column) { is_flat(frame, x + column, y + row) }
    }
  } by {
    flat_rows_have_no_flaws(frame, shape[row], x, y + row, row_width)
  }

  no_row_has_a_flaw(frame, shape, x, y, shape.size)
}

proof fn no_row_has_a_flaw(frame: [U128], shape: [U128], x: Int, y: Int, rows: Int) {
  require rows <= shape.size
  claim (flaws_in_rows(frame, shape, x, y, rows) == 0)
    == every row in 0..rows { flaws_in_row(frame, shape[row], x, y + row, row_width) == 0 }
}

proof fn flat_rows_have_no_flaws(frame: [U128], shape_row: U128, x: Int, y: Int, columns: Int) {
  claim (flaws_in_row(frame, shape_row, x, y, columns) == 0) == every column in 0..columns {
    if is_set(shape_row, column) { is_flat(frame, x + column, y) }
  }
}

// A flaw that's inside one of two neighboring seals is under the other's mask, and not on its rim.
proof fn neighbors_share_their_flaws(
  frame: [U128],
  cup: Cup,
  inside: [U128],
  x: Int,
  y: Int,
  rows: Int,
) {
  require is_inside_of(inside, cup), rows <= inside.size
  require every row in 0..inside.size { encloses(cup.mask[row], inside[row]) }
  require lies_flat(frame, cup.rim, x, y), lies_flat(frame, cup.rim, x + 1, y)
  claim flaws_in_rows(frame, inside, x, y, rows) == flaws_in_rows(frame, inside, x + 1, y, rows)

  if rows > 0 {
    neighbors_share_their_flaws(frame, cup, inside, x, y, rows - 1)
    flaws_move_left(frame, inside[rows - 1], x, y + rows - 1, row_width)
  }
}

proof fn flaws_move_left(frame: [U128], inside: U128, x: Int, y: Int, columns: Int) {
  require every column in 0..columns + 1 {
    if not is_flat(frame, x + column, y) { is_set(inside, column) == is_set(inside, column - 1) }
  }

  claim flaws_in_row(frame, inside, x, y, columns + 1)
    == flaws_in_row(frame, inside, x + 1, y, columns)
}

proof fn splits_in_two(patch: Patch, part: Patch, rest: Patch, first: Int, length: Int) {
  require part.start == patch.start == rest.start, part.band_y == patch.band_y == rest.band_y
  require every k in 0..64 { has_bit(part.places, k) == (first <= k < first + length) }
  require every k in 0..64 {
    has_bit(patch.places, k) == (first <= k < first + length or has_bit(rest.places, k))
  }

  require every k in 0..64 {
    if has_bit(rest.places, k) { k >= first + length }
  }

  claim is_part_of(rest, patch)
  claim every index: PlaceIndex {
    part.has(index) == (patch.has(index) and not rest.has(index))
  }
}

proof fn run_is_right(
  inside: Inside,
  search: Search,
  patch: Patch,
  part: Patch,
  first: Int,
  length: Int,
) {
  spec x = Int(patch.start) % row_width + first - search.anchor
  spec y = patch.band_y + Int(patch.start) / row_width

  require search.cup == inside.cup, part.origin() == patch.origin()
  require 0 <= first, 0 < length <= 64 - first, length == 1 or inside.is_enclosed
  require every index: PlaceIndex {
    if patch.has(index) { search.seals(index) }
  }

  require every k in 0..64 { has_bit(part.places, k) == (first <= k < first + length) }
  require every k in first..first + length { has_bit(patch.places, k) }
  require part.flaws == flaw_count(search.frame, inside.rows.source, x, y)

  claim part.is_right(search)

  prove every index: PlaceIndex {
    if part.has(index) { search.seals(index) and search.flaws(index) == part.flaws }
  } by {
    run_has_one_count(inside, search, patch.origin() + first, index)
    seal_has_flaws(search, inside.rows.source, patch.origin() + first)
  }
}

proof fn run_has_one_count(inside: Inside, search: Search, first: PlaceIndex, last: PlaceIndex) {
  require search.cup == inside.cup,
    first <= last,
    y_of(first) == y_of(last),
    first == last or inside.is_enclosed
  require every index in first..=last { search.seals(index) }
  claim search.flaws(last) == search.flaws(first)
  decreases last - first

  if first < last {
    rows = inside.rows.source
    run_has_one_count(inside, search, first, last - 1)
    seal_has_flaws(search, rows, last - 1)
    seal_has_flaws(search, rows, last)
    neighbors_share_their_flaws(
      search.frame,
      search.cup,
      rows,
      x_of(last - 1, search.anchor),
      y_of(last),
      rows.size,
    )
  }
}

pub proof fn seal_has_flaws(search: Search, inside: [U128], index: Int) {
  spec x = x_of(index, search.anchor)

  require is_inside_of(inside, search.cup), search.seals(index)

  claim search.flaws(index) == flaw_count(search.frame, inside, x, y_of(index))
  claim search.flaws(index) >= 0
    and (search.flaws(index) == 0) == lies_flat(search.frame, inside, x, y_of(index))

  flaws_cost_a_point(search.frame, search.cup, inside, x, y_of(index))
  flat_shapes_have_no_flaws(search.frame, inside, x, y_of(index))
}
