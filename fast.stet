// The scan that skips. It rules out a whole block of offsets together, and only visits those that
// seal.

import u128 { U128 }
import ./cells { Column }
import ./cups { Cup }
import ./flaws { count_flaws }
import ./halves { Halves }
import ./plain
import ./ranking { Grasp }
import ./stencil { Block, block_height, stencil_of }

// A tall frame is scanned a band at a time, so that only a small part of it is ever copied.
const band_height = 512

pub simd fn find_seals(frame: [U128], cup: Cup) -> List<Grasp> {
  tested claim same as plain.find_seals

  // Every rim cell has to be inside the frame, so the 128 places for any one of them cover every
  // seal, and so do the rows that keep its first and last ones in.
  anchor = leftmost_column(cup.rim)
  first_y = -(cup.rim.find_where(row => row != u128.zero) else panic("a cup has a rim"))
  end_y =
    frame.size - (cup.rim.find_last_where(row => row != u128.zero) else panic("a cup has a rim"))

  inside = List.filled_by(cup.rim.size, row => cells.without(cup.mask[row], cup.rim[row]))
  (rim_stencil, inside_stencil) = (stencil_of(cup.rim, anchor), stencil_of(inside, anchor))
  inside_halves = Halves.of(inside, 0, inside.size)
  best_score = cup.best_score()

  var found = List<Grasp>()
  for band_y in first_y..end_y by band_height {
    height = min(end_y - band_y, band_height)
    band = Halves.of(frame, band_y, height + block_height + inside.size)
    for top in 0..height by block_height {
      var sealed = Block.full()
      sealed.keep_flat(rim_stencil, band, top)
      if sealed.is_empty() { continue }
      var flawless = copy sealed
      flawless.keep_flat(inside_stencil, band, top)

      for k in 0..block_height {
        var places = U128 { low: sealed.low[k], high: sealed.high[k] }
        flawless_places = U128 { low: flawless.low[k], high: flawless.high[k] }
        while places != u128.zero {
          place = cells.first(places)
          (x, row) = (place - anchor, top + k)
          is_flawless = flawless_places.shr(place).low & 1 == 1
          lost = if is_flawless { 0 } else { count_flaws(band, inside_halves, x, row) }
          found.push(Grasp { x, y: band_y + row, score: best_score - lost })
          places = cells.without_first(places)
        }
      }
    }
  }

  found
}

fn leftmost_column(rim: [U128]) -> Column {
  var any_row = u128.zero
  for row in rim { any_row = any_row.bit_or(row) }
  Column.of(cells.first(any_row)) else panic("a cup has a rim")
}
