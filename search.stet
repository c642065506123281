// What the fast scan is looking for, in the terms that it works in. Only proofs use these.

import u128 { U128 }
import ./cells { Column, row_width }
import ./cups { Cup, cell_count }
import ./rules { flat_count, lies_flat }

// Numbers the places of all rows in reading order. Place p of row y has the index `128 * y + p`.
pub type PlaceIndex = i128

// A place stands for the offset that puts the cup's column `anchor` on it.
pub spec data Search { frame: List<U128>, cup: Cup, anchor: Column }

pub spec fn place_of(index: Int) -> Int { index.floor_mod(row_width) }
pub spec fn x_of(index: Int, anchor: Int) -> Int { place_of(index) - anchor }
pub spec fn y_of(index: Int) -> Int { index.floor_div(row_width) }

pub spec fn Search.seals(self, index: Int) -> Bool {
  opaque

  lies_flat(@frame, @cup.rim, x_of(index, @anchor), y_of(index))
}

// How far a place's score is below the best.
pub spec fn Search.flaws(self, index: Int) -> Int {
  opaque

  cell_count(@cup.mask, @cup.mask.size)
    - flat_count(@frame, @cup.mask, x_of(index, @anchor), y_of(index))
}
