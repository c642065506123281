// The scan that skips. It rules out all of a row's offsets together, and only visits those that
// seal.

import u128 { U128 }
import ./cells
import ./cups { Cup }
import ./plain
import ./ranking { Grasp }
import ./runs { keep_flat, runs_of }

pub fn find_seals(frame: [U128], cup: Cup) -> List<Grasp> {
  tested claim same as plain.find_seals

  rim = runs_of(cup.rim)
  mask = runs_of(cup.mask)
  best_score = cup.best_score()

  // A rim cell has to be inside the frame, so the 128 places for any one of them cover every seal.
  anchor = rim[0].column
  var found = List<Grasp>()
  for y in 1 - cup.rim.size..frame.size {
    var sealed = keep_flat(u128.max_value, frame, rim, anchor, y)

    // Where the whole mask lies flat, as it does on most of a parcel, there's nothing to count.
    flawless = keep_flat(sealed, frame, mask, anchor, y)
    while sealed != u128.zero {
      column = cells.first(sealed)
      x = column - anchor
      score = if cells.has(flawless, column) { best_score } else { plain.score(frame, cup, x, y) }
      found.push(Grasp { x, y, score })
      sealed = cells.without_first(sealed)
    }
  }

  found
}
