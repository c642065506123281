// Counts flaws, which are the cells inside a rim that aren't flat. They're rare where a rim seals,
// so taking them from the best score is quicker than counting the flat cells.

part proofs/flaws

import masks
import u128 { U128 }
import ./cells { Column, is_set, row_width }
import ./cups { Cup, cell_count }
import ./halves { Halves }
import ./patches { Patch, can_add, first_run, is_sound, offers }
import ./rules { flat_count, flat_count_in_row, is_flat, lies_flat, row_or_blank }
import ./search { PlaceIndex, Search, x_of, y_of }

// The number of rows that are counted together. Up to this many are read past a cup's last one.
pub const rows_at_once = 16

// Up to this many rows in a cup, it's quicker to count them one at a time than to pad them.
const few_rows = 4

// Up to this many runs in half a row, it's quicker to give each its own patch.
const few_runs = 4

// The cells inside a cup's rim. It's wide if any are in the high half of a row.
//
// It's enclosed if each run of the mask begins and ends with rim. Then neighboring seals in a row
// have the same flaws, since each cell that's under only one of their masks is under a rim.
pub type Inside {
  pub readonly rows: Halves,
  pub readonly anchor: Column,
  is_wide: Bool,
  is_enclosed: Bool,
  pub readonly cup: ProofOnly<Cup>,
}
  claim is_inside_of(@rows.source, @cup) and @rows.top == 0
  claim @cup.rim.size <= @rows.low.size < @cup.rim.size + rows_at_once
  claim @rows.low.size < rows_at_once or @rows.low.size % rows_at_once == 0
  claim @is_wide or every row in @rows.source { row.high == 0 }
  claim if @is_enclosed {
    every row in 0..@cup.rim.size { encloses(@cup.mask[row], @rows.source[row]) }
  }

// Whether the rows have the cells of a cup's mask that aren't rim.
pub spec fn is_inside_of(rows: [U128], cup: Cup) -> Bool {
  rows.size == cup.rim.size
    and every row in 0..rows.size { rows[row] == cells.without(cup.mask[row], cup.rim[row]) }
}

// Whether each inside cell of a row has the mask on both sides of it.
spec fn encloses(mask_row: U128, inside_row: U128) -> Bool {
  every column in 0..row_width {
    if is_set(inside_row, column) {
      is_set(mask_row, column - 1) and is_set(mask_row, column + 1)
    }
  }
}

pub fn Inside.new(inside: [U128], cup: Cup, anchor: Column) -> Inside {
  require inside.size == cup.mask.size
  proved require is_inside_of(inside, cup)
  claim result.cup == cup and result.anchor == anchor

  var is_wide = false, is_enclosed = true
  for row, mask_row in cup.mask {
    invariant if is_enclosed {
      every done in 0..row { encloses(cup.mask[done], inside[done]) }
    }

    is_wide |= inside[row].high != 0
    is_enclosed &= cells.has_all(cells.both(mask_row.shl(1), mask_row.shr(1)), inside[row])
  }

  height = if inside.size <= few_rows { inside.size } else { inside.size.round_up(rows_at_once) }
  rows = Halves.of(inside, 0, height)
  Inside { rows, anchor, is_wide, is_enclosed, cup: proof_only(cup) }
}

pub spec fn Inside.search(self, band: Halves) -> Search {
  Search { frame: band.source, cup: @cup, anchor: @anchor }
}

// Whether a patch is in this band, which also has every row that's read below it.
pub spec fn Inside.can_count(self, patch: Patch, band: Halves) -> Bool {
  patch.band_y == band.top and Int(patch.start) / row_width + @rows.low.size <= band.low.size
}

// Whether a patch has only seals, which are past all of those in a list.
pub spec fn comes_next(patch: Patch, parts: [Patch], search: Search) -> Bool {
  is_sound(parts, search)
    and (every index: PlaceIndex {
      if offers(parts, index) { index < patch.origin() }
    })
    and every index: PlaceIndex {
      if patch.has(index) { search.seals(index) }
    }
}

// Whether a patch's seals were added to a list, and nothing else was.
pub spec fn has_gained(parts: [Patch], before: [Patch], patch: Patch, search: Search) -> Bool {
  is_sound(parts, search) and every index: PlaceIndex {
    offers(parts, index) == (offers(before, index) or patch.has(index))
  }
}

// Counts the flaws of a patch's seals, and adds them to `parts` in patches that have one count
// each.
pub inline fn Inside.split_by_flaws(self, patch: Patch, band: Halves, edit parts: List<Patch>) {
  spec search = @search(band)

  proved require @can_count(patch, band) and comes_next(patch, parts, search)
  claim has_gained(parts, old parts, patch, search)

  firsts = if @is_enclosed { patch.places & ~(patch.places <<% 1) } else { patch.places }
  if firsts.count_ones() > few_runs { return @split_and_merge(patch, band, edit parts) }
  var rest = patch
  while rest.places != 0 {
    invariant is_part_of(rest, patch) and is_sound(parts, search)
    invariant every index: PlaceIndex {
      offers(parts, index) == (offers(old parts, index) or patch.has(index) and not rest.has(index))
    }

    decreases rest.places

    part = @take_first(edit rest, band)
    proof can_add(parts, part, search)
    parts.push(part)
  }
}

// A patch for each of many short runs would take more memory than their grasps do, so this gathers
// those that have the same count.
simd fn Inside.split_and_merge(self, patch: Patch, band: Halves, edit parts: List<Patch>) {
  spec search = @search(band)

  proved require @can_count(patch, band) and comes_next(patch, parts, search)
  claim has_gained(parts, old parts, patch, search)

  var places_with = [u64(0); 64], counts: u64 = 0, rest = patch
  while rest.places != 0 {
    invariant is_part_of(rest, patch) and is_sound(parts, search)
    invariant every index: PlaceIndex {
      offers(parts, index)
        == (offers(old parts, index)
          or patch.has(index) and not rest.has(index) and search.flaws(index) >= 64)
    }

    invariant every flaws in 0..64, index: PlaceIndex {
      Patch { ..patch, places: places_with[flaws], flaws }.has(index)
        == (patch.has(index) and not rest.has(index) and search.flaws(index) == flaws)
    }

    invariant every index: PlaceIndex {
      if patch.has(index) and not rest.has(index) {
        search.flaws(index) >= 64 or has_bit(counts, search.flaws(index))
      }
    }

    decreases rest.places

    part = @take_first(edit rest, band)
    if part.flaws < 64 {
      proof patches.merging_joins(Patch { ..part, places: places_with[part.flaws] }, part)
      places_with[part.flaws] |= part.places
      counts |= u64(1) << part.flaws
    } else {
      proof can_add(parts, part, search)
      parts.push(part)
    }
  }

  while counts != 0 {
    invariant every index: PlaceIndex {
      offers(parts, index)
        == (offers(old parts, index)
          or patch.has(index) and not has_bit(counts, search.flaws(index)))
    }

    decreases counts

    flaws = masks.first_set_bit(counts)
    part = Patch { ..patch, places: places_with[flaws], flaws }
    proof can_add(parts, part, search)
    parts.push(part)
    counts = masks.clear_first_set_bit(counts)
  }
}

// Whether `rest` has the places of a patch from some point on.
spec fn is_part_of(rest: Patch, patch: Patch) -> Bool {
  rest.start == patch.start
    and rest.band_y == patch.band_y
    and (every index: PlaceIndex {
      if rest.has(index) { patch.has(index) }
    })
    and every taken: PlaceIndex, index: PlaceIndex {
      if patch.has(taken) and not rest.has(taken) and rest.has(index) { taken < index }
    }
}

// Takes a patch's leftmost seal out of it and counts its flaws, or its whole run if those are
// alike.
inline fn Inside.take_first(self, edit patch: Patch, band: Halves) -> Patch {
  spec search = @search(band)

  require patch.places != 0
  proved require @can_count(patch, band)
  proved require every index: PlaceIndex {
    if patch.has(index) { search.seals(index) }
  }

  claim result.is_right(search) and result.start == patch.start and result.band_y == patch.band_y
  claim is_part_of(patch, old patch) and patch.places < old patch.places
  claim every index: PlaceIndex {
    result.has(index) == ((old patch).has(index) and not patch.has(index))
  }

  first = masks.first_set_bit(patch.places)
  flaws =
    @flaws_at(band, Int(patch.start) % row_width + first - @anchor, Int(patch.start) / row_width)
  after = if @is_enclosed {
    first_run(patch.places).1
  } else {
    masks.clear_first_set_bit(patch.places)
  }

  part = Patch { ..patch, places: patch.places ^ after, flaws }
  spec length = if @is_enclosed { patches.run_end(patch.places) - first } else { 1 }
  proof {
    run_is_right(self, search, patch, part, first, length)
    splits_in_two(patch, part, Patch { ..patch, places: after }, first, length)
  }

  patch.places = after
  part
}

// The number of a shape's cells that aren't on flat cells, when its top left corner is at (x, y).
pub spec fn flaw_count(frame: [U128], shape: [U128], x: Int, y: Int) -> Int {
  opaque

  flaws_in_rows(frame, shape, x, y, shape.size)
}

spec fn flaws_in_rows(frame: [U128], shape: [U128], x: Int, y: Int, rows: Int) -> Int {
  claim 0 <= result <= row_width * max(min(rows, shape.size), 0)

  if rows <= 0 { return 0 }
  if rows > shape.size { return flaws_in_rows(frame, shape, x, y, rows - 1) }
  flaws_in_rows(frame, shape, x, y, rows - 1)
    + flaws_in_row(frame, shape[rows - 1], x, y + rows - 1, row_width)
}

spec fn flaws_in_row(frame: [U128], shape_row: U128, x: Int, y: Int, columns: Int) -> Int {
  claim 0 <= result <= max(columns, 0)

  if columns <= 0 { return 0 }
  flaws_in_row(frame, shape_row, x, y, columns - 1)
    + Int(is_set(shape_row, columns - 1) and not is_flat(frame, x + columns - 1, y))
}

// Counts the flaws at column x of the band's row `top`.
inline fn Inside.flaws_at(self, band: Halves, x: Int, top: Size) -> Size {
  require -row_width < x < row_width
  proved require top <= band.low.size - @rows.low.size
  claim result == flaw_count(band.source, @rows.source, x, band.top + top)

  var flaws = count_flaws(band, @rows.low, x, top)
  if @is_wide { flaws += count_flaws(band, @rows.high, x + 64, top) }
  proof halves_add_up(band.source, @rows, x, band.top + top, @rows.low.size)
  proof if not @is_wide {
    blank_words_have_no_flaws(band.source, @rows.high, x + 64, band.top + top, @rows.low.size)
  }

  flaws
}

// The count of flaws, as the code makes it for one half of a shape.
spec fn flaws_in_words(frame: [U128], shape: [u64], x: Int, y: Int, rows: Int) -> Int {
  if rows <= 0 or rows > shape.size { return 0 }
  flaws_in_words(frame, shape, x, y, rows - 1)
    + flaws_in_word(frame, shape[rows - 1], x, y + rows - 1)
}

spec fn flaws_in_word(frame: [U128], word: u64, x: Int, y: Int) -> Int {
  opaque

  // A proof's numbers have no limit, and an importer has to show that `window` is given an Int.
  flat = if -row_width < x < row_width { cells.window(row_or_blank(frame, y), x).low } else { 0 }
  (word & ~flat).count_ones()
}

// Counts the flaws under a shape that's 64 cells wide, at column x of the band's row `top`.
inline fn count_flaws(band: Halves, shape: [u64], x: Int, top: Size) -> Int {
  spec y = band.top + top

  require -row_width < x < 2 * row_width, top <= band.low.size - shape.size
  proved require shape.size < rows_at_once or shape.size % rows_at_once == 0
  claim result == flaws_in_words(band.source, shape, x, y, shape.size)
  claim 0 <= result <= 64 * shape.size

  // Rotating the row takes no branch on x. The cells that wrapped around then count as not flat.
  (low, high) = (band.low[top..top + shape.size], band.high[top..top + shape.size])
  (left, right) = if x & 64 == 0 { (low, high) } else { (high, low) }
  in_frame = cells.window(u128.max_value, x).low
  overlay = Overlay { shape, left, right, shift: x & 63, in_frame }
  prove every row in 0..shape.size {
    overlay.flaws_in(row).count_ones() == flaws_in_word(band.source, shape[row], x, y + row)
  } by {
    rotating_finds_the_window(row_or_blank(band.source, y + row), x)
  }

  var total = 0
  if shape.size < rows_at_once {
    for row in 0..shape.size { total += overlay.flaws_in(row).count_ones() }
    return total
  }

  for at in 0..=shape.size - rows_at_once by rows_at_once {
    // The rows above `at` have been counted.
    invariant total == flaws_in_words(band.source, shape, x, y, at)

    var flaws = [u64(0); rows_at_once], count = 0
    for k in 0..rows_at_once { flaws[k] = overlay.flaws_in(at + k) }
    for k in 0..rows_at_once {
      invariant total + count == flaws_in_words(band.source, shape, x, y, at + k)

      count += flaws[k].count_ones()
    }

    total += count

    // So the last pass ends at the shape's last row.
    prove at % rows_at_once == 0
  }

  total
}

// A shape that's 64 cells wide, laid over some rows from `shift` cells into their `left` words.
// `in_frame` has the shape's columns that are over the frame.
type Overlay { shape: [u64], left: [u64], right: [u64], shift: masks.Lane64, in_frame: u64 }

// Returns the cells in one row of the shape that aren't on flat cells.
inline fn Overlay.flaws_in(self, row: Size) -> u64 {
  @shape[row] & ~(funnel(@left[row], @right[row], @shift) & @in_frame)
}

// Returns the 64 cells that start `shift` cells into `left`, and go on into `right`.
inline fn funnel(left: u64, right: u64, shift: masks.Lane64) -> u64 {
  (left >> shift) | (right <<% 1 <<% (63 - shift))
}
