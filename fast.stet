// The scan that skips. It rules out a whole block of offsets together, and only visits those that
// seal.

import u128 { U128 }
import ./cells { Column }
import ./cups { Cup }
import ./flaws { Inside }
import ./halves { Halves }
import ./patches { Patch, band_height }
import ./plain
import ./ranking { Grasp }
import ./stencil { Block, block_height, stencil_of }

// Finds where the rim lies flat, and then where the inside does too. Only the seals that are left
// have flaws to count.
pub simd fn scan(frame: [U128], cup: Cup) -> List<Grasp> {
  tested claim same as plain.scan

  // Every rim cell has to be inside the frame, so the 128 places for any one of them cover every
  // seal, and so do the rows that keep its first and last ones in.
  anchor = leftmost_column(cup.rim)
  first_y = -(cup.rim.find_where(row => row != u128.zero) else panic("a cup has a rim"))
  end_y =
    frame.size - (cup.rim.find_last_where(row => row != u128.zero) else panic("a cup has a rim"))

  inside_rows = List.filled_by(cup.rim.size, row => cells.without(cup.mask[row], cup.rim[row]))
  (rim_stencil, inside_stencil) = (stencil_of(cup.rim, anchor), stencil_of(inside_rows, anchor))
  inside = Inside.new(inside_rows, cup, anchor)

  // Most seals have no flaw, and those are found in the order that they're ranked.
  var ranked = List<Patch>(), flawed = List<Patch>()
  ranked.reserve(min(2 * frame.size, 1024))
  flawed.reserve(min(frame.size, 512))

  // A tall frame is scanned a band at a time, so that only a small part of it is ever copied.
  for band_y in first_y..end_y by band_height {
    height = min(end_y - band_y, band_height)
    band = Halves.of(frame, band_y, height + block_height + cup.rim.size + flaws.rows_at_once)
    for top in 0..height by block_height {
      var sealed = Block.full()
      sealed.keep_flat(rim_stencil, band, top)
      if sealed.is_empty() { continue }
      var flawless = copy sealed
      flawless.keep_flat(inside_stencil, band, top)
      sealed.remove(flawless)

      flawless.each_half((half, places) => ranked.push(Patch.new(places, band_y, top, half)))
      sealed.each_half((half, places) => {
        inside.split_by_flaws(Patch.new(places, band_y, top, half), band, edit flawed)
      })
    }
  }

  if not flawed.is_empty() { patches.add_ranked(edit ranked, flawed) }
  if ranked.is_empty() { return [] }
  patches.grasps_of(ranked, anchor, cup.best_score())
}

fn leftmost_column(rim: [U128]) -> Column {
  var any_row = u128.zero
  for row in rim { any_row = any_row.bit_or(row) }
  Column.of(cells.first(any_row)) else panic("a cup has a rim")
}
