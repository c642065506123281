// The scan that skips. It rules out all of a row's offsets together, and only visits those that
// seal.

import u128 { U128 }
import ./cells { Column, row_width }
import ./cups { Cup }
import ./plain
import ./ranking { Grasp }
import ./runs { Run, flat_offsets, run_across, runs_of }

pub fn find_seals(frame: [U128], cup: Cup) -> List<Grasp> {
  tested claim same as plain.find_seals

  rim = runs_of(cup.rim)
  best_score = cup.best_score()

  // A rim cell has to be inside the frame, so the 128 places for any one of them cover every seal.
  anchor = rim[0].column
  var found = List<Grasp>()
  for y in 1 - cup.rim.size..frame.size {
    var sealed = sealed_offsets(frame, rim, anchor, y)
    if sealed == u128.zero { continue }

    flaws = count_flaws(frame, cup.mask, sealed, anchor, y)
    while sealed != u128.zero {
      place = cells.first(sealed)
      found.push(Grasp { x: place - anchor, y, score: best_score - flaws[place] })
      sealed = cells.without_first(sealed)
    }
  }

  found
}

// Returns the offsets in row y at which all the rim's runs lie flat.
fn sealed_offsets(frame: [U128], rim: [Run], anchor: Column, y: Int) -> U128 {
  var sealed = u128.max_value
  for run in rim {
    sealed = cells.both(sealed, flat_offsets(frame, run, anchor, y))
    if sealed == u128.zero { break }
  }

  sealed
}

// For each of the sealed offsets, counts the cells under the mask that aren't flat. Flaws are rare
// where a rim seals, so each row of the mask is only counted at the offsets where it may have one.
fn count_flaws(
  frame: [U128],
  mask: [U128],
  sealed: U128,
  anchor: Column,
  y: Int,
) -> [Int; row_width] {
  var flaws = [0; row_width]
  for row, mask_row in mask {
    if mask_row == u128.zero { continue }

    var doubtful = cells.without(sealed, flat_offsets(frame, run_across(mask_row, row), anchor, y))
    while doubtful != u128.zero {
      place = cells.first(doubtful)
      flaws[place] += cells.count(mask_row)
        - plain.score_row(frame, mask_row, row, place - anchor, y)
      doubtful = cells.without_first(doubtful)
    }
  }

  flaws
}
