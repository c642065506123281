// Grasps are found and ranked in patches, which are far fewer, and only then written out.

import masks
import ./cells { Column, row_width }
import ./ranking { Grasp }

// The number of rows in a band, whose places can then be numbered in 16 bits.
pub const band_height = 512

// Some places in one half of a row, which all have the same score. Bit k of `places` is the place
// numbered `start + k` in reading order, in the band that begins at row `band_y`.
pub data Patch { places: u64, start: u16, band_y: Int, score: Int }

// Splits the first run of set bits from the rest.
pub inline fn first_run(bits: u64) -> (u64, u64) {
  rest = bits & (bits +% (bits & (0 -% bits)))
  (bits ^ rest, rest)
}

// Returns the patches' grasps, in the same order.
pub fn grasps_of(patches: [Patch], anchor: Column) -> List<Grasp> {
  var grasps = List<Grasp>()
  grasps.reserve_exact(patches.sum(patch => patch.places.count_ones()))
  for patch in patches {
    var places = patch.places
    while places != 0 {
      number = Int(patch.start) + masks.first_set_bit(places)
      (x, y) = (number % row_width - anchor, patch.band_y + number / row_width)
      grasps.push(Grasp { x, y, score: patch.score })
      places = masks.clear_first_set_bit(places)
    }
  }

  grasps
}
