// The scan that skips. It rules out a whole block of offsets together, and only visits those that
// seal.

part proofs/fast

import u128 { U128 }
import ./cells { Column, is_set, row_width }
import ./cups { Cup, cell_count }
import ./flaws { Inside, is_inside_of }
import ./halves { Halves }
import ./patches {
  FrameRow, Patch, band_height, can_add, is_in_rank, is_sound, offers, outranks, ties_are_in_order,
}
import ./plain
import ./queue { Queue, Top }
import ./ranking { Grasp, is_ranked }
import ./rules { all_seal, has_every_seal, has_offset, lies_flat }
import ./search { PlaceIndex, Search, place_of, x_of, y_of }
import ./stencil { Block, Step, block_height, is_stencil_of, passes, stays_above, stencil_of }

// Finds where the rim lies flat, and then where the inside does too. Only the seals that are left
// have flaws to count.
pub simd fn scan(frame: [U128], cup: Cup) -> List<Grasp> {
  claim same as plain.scan
  claim all_seal(frame, cup, result)
  claim has_every_seal(frame, cup, result)
  claim is_ranked(result)
  claim never panics

  // Every rim cell has to be inside the frame, so the 128 places for any one of them cover every
  // seal, and so do the rows that keep its first and last ones in.
  anchor = leftmost_column(cup.rim)
  first_y = -(cup.rim.find_where(row => row != u128.zero) else never)
  end_y = frame.size - (cup.rim.find_last_where(row => row != u128.zero) else never)

  inside_rows = List.filled_by(cup.rim.size, row => cells.without(cup.mask[row], cup.rim[row]))
  (rim_stencil, inside_stencil) = (stencil_of(cup.rim, anchor), stencil_of(inside_rows, anchor))
  inside = Inside.new(inside_rows, cup, anchor)

  // Most seals have no flaw, and those are found in the order that they're ranked.
  var ranked = List<Patch>(), flawed = List<Patch>()

  // Room for the first band saves growing the lists. Each half of a row has at most one flawless
  // patch, and one flawed patch to a row is a guess.
  first_band_height = min(frame.size, band_height)
  ranked.reserve(2 * first_band_height)
  flawed.reserve(first_band_height)

  // Both lists have every seal of their kind above row `done_y`, and there are none to begin with.
  spec search = Search { frame, cup, anchor }
  spec var done_y = first_y
  proof seals_are_in_range(search, first_y, end_y)
  proof patches.none_is_offered(search)

  // Rows are read below a band's last offset, since its last block is tested whole, and the cup
  // hangs down from there with its rows padded for counting flaws.
  padded_cup_height = cup.rim.size + flaws.rows_at_once
  rows_below = block_height + padded_cup_height

  // A tall frame is scanned a band at a time, so that only a small part of it is ever copied.
  for band_y in first_y..end_y by band_height {
    invariant done_y == band_y and has_found_above(ranked, flawed, search, done_y)

    height = min(end_y - band_y, band_height)
    band = Halves.of(frame, band_y, height + rows_below)
    for top in 0..height by block_height {
      invariant done_y == band_y + top and has_found_above(ranked, flawed, search, done_y)

      scan_block(rim_stencil, inside_stencil, inside, band, band_y, top, edit ranked, edit flawed)
      spec done_y += block_height
    }
  }

  prove done_y >= end_y and has_found_above(ranked, flawed, search, done_y)
  spec flawless = ranked
  proof flawless_seals_come_first(flawless, flawed, search, done_y)
  if not flawed.is_empty() { patches.add_ranked(edit ranked, flawed) }
  proof ranking_loses_nothing(ranked, flawless, flawed, search, done_y)

  // These patches' grasps keep the rules, and so do the plain scan's. Only one list can.
  proof answers_keep_the_rules(ranked, search, cell_count(cup.mask, cup.mask.size))
  grasps = if ranked.is_empty() {
    List<Grasp>()
  } else {
    patches.grasps_of(ranked, anchor, cup.best_score())
  }

  proof rules.only_one_answer(frame, cup, grasps, plain.scan(frame, cup))
  grasps
}

// The seals with flaws are kept apart from those with none.
spec fn is_wanted(search: Search, is_flawed: Bool, index: Int) -> Bool {
  search.seals(index) and is_flawed == (search.flaws(index) != 0)
}

// Whether the patches have all the seals of one kind that come before the index `end`, and no
// others.
spec fn has_found(found: [Patch], search: Search, is_flawed: Bool, end: Int) -> Bool {
  is_sound(found, search) and every index: PlaceIndex {
    offers(found, index) == (index < end and is_wanted(search, is_flawed, index))
  }
}

spec fn has_found_above(flawless: [Patch], flawed: [Patch], search: Search, y: Int) -> Bool {
  opaque

  has_found(flawless, search, false, row_width * y)
    and has_found(flawed, search, true, row_width * y)
}

// Adds the seals in one block of rows to those that were found above it.
inline fn scan_block(
  rim_stencil: [Step],
  inside_stencil: [Step],
  inside: Inside,
  band: Halves,
  band_y: FrameRow,
  top: Top,
  edit flawless: List<Patch>,
  edit flawed: List<Patch>,
) {
  spec search = inside.search(band)
  spec y = band_y + top

  proved require band.top == band_y and has_found_above(flawless, flawed, search, y)
  proved require top + block_height + inside.rows.low.size <= band.low.size
  proved require stays_above(rim_stencil, search.cup.rim.size)
    and stays_above(inside_stencil, search.cup.rim.size)
  proved require is_stencil_of(rim_stencil, search.cup.rim, search.anchor)
  proved require is_stencil_of(inside_stencil, inside.rows.source, search.anchor)
  claim has_found_above(flawless, flawed, search, y + block_height)

  proof stencils_find_seals(rim_stencil, inside_stencil, inside.rows.source, search)
  var sealed = Block.full()
  sealed.keep_flat(rim_stencil, band, top)
  if sealed.is_empty() { return }
  var whole = copy sealed
  whole.keep_flat(inside_stencil, band, top)
  sealed.remove(whole)

  // Now `whole` has the block's flawless seals, and `sealed` has the others.
  prove every index: PlaceIndex {
    if y <= y_of(index) < y + block_height {
      whole.has(place_of(index), y_of(index) - y) == is_wanted(search, false, index)
    }
  }

  prove every index: PlaceIndex {
    if y <= y_of(index) < y + block_height {
      sealed.has(place_of(index), y_of(index) - y) == is_wanted(search, true, index)
    }
  }

  add_flawless(Queue.of(whole, band_y, top), edit flawless, proof_only(search))
  add_flawed(Queue.of(sealed, band_y, top), inside, band, edit flawed)
}

// Whether a queue has all of its block's seals of one kind, and no others.
spec fn is_next(seals: Queue, search: Search, is_flawed: Bool) -> Bool {
  every index: PlaceIndex {
    if seals.origin() <= index < seals.origin() + row_width * block_height {
      seals.has(index) == is_wanted(search, is_flawed, index)
    }
  }
}

// Seals with no flaws all score the same, so each half of a row is one patch.
inline fn add_flawless(seals: Queue, edit found: List<Patch>, search: ProofOnly<Search>) {
  proved require is_next(seals, search, false) and has_found(found, search, false, seals.origin())
  claim has_found(found, search, false, seals.origin() + row_width * block_height)

  var rest = copy seals
  while not rest.is_empty() {
    invariant rest.origin() == seals.origin() and has_found(found, search, false, rest.position())
    invariant every index: PlaceIndex {
      rest.has(index) == (seals.has(index) and index >= rest.position())
    }

    decreases rest.origin() + row_width * block_height - rest.position()

    patch = rest.take_first()
    proof can_add(found, patch, search)
    found.push(patch)
  }
}

// The other seals have their flaws counted, which may split a half of a row into several patches.
inline fn add_flawed(seals: Queue, inside: Inside, band: Halves, edit found: List<Patch>) {
  spec search = inside.search(band)

  proved require seals.band_y == band.top
  proved require seals.top + block_height + inside.rows.low.size <= band.low.size
  proved require is_next(seals, search, true) and has_found(found, search, true, seals.origin())
  claim has_found(found, search, true, seals.origin() + row_width * block_height)

  var rest = copy seals
  while not rest.is_empty() {
    invariant rest.band_y == seals.band_y
      and rest.top == seals.top
      and has_found(found, search, true, rest.position())
    invariant every index: PlaceIndex {
      rest.has(index) == (seals.has(index) and index >= rest.position())
    }

    decreases rest.origin() + row_width * block_height - rest.position()

    inside.split_by_flaws(rest.take_first(), band, edit found)
  }
}

fn leftmost_column(rim: [U128]) -> Column {
  proved require any row in rim { row != u128.zero }
  claim any row in rim { is_set(row, result) }

  var any_row = u128.zero
  for i, row in rim {
    invariant every column in 0..row_width {
      is_set(any_row, column) == any done in 0..i { is_set(rim[done], column) }
    }

    any_row = any_row.bit_or(row)
  }

  prove every row in rim { row == u128.zero or is_set(any_row, cells.first(row)) }
  Column.of(cells.first(any_row)) else never
}
