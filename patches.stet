// Grasps are found and ranked in patches, which are far fewer, and only then written out.

import hint
import masks
import ./cells { Column }
import ./ranking { Grasp }

// The number of rows in a band, whose places can then be numbered in 16 bits.
pub const band_height = 512

// A row that a cup's top may be on, which can be above the frame. The limit is that of a list's
// size.
type Offset = Int where -(1 << 56) <= it <= 1 << 56

// Some places in one half of a row, which all have the same score. Bit k of `places` is the place
// numbered `start + k` in reading order, in the band that begins at row `band_y`.
pub data Patch { places: u64, start: u16, band_y: Offset, score: Int }

// Splits the first run of set bits from the rest.
pub inline fn first_run(bits: u64) -> (u64, u64) {
  rest = bits & (bits +% (bits & (0 -% bits)))
  (bits ^ rest, rest)
}

// The number of grasps that are written by one pass of vector code.
const lanes = 32

// The most places that wait to be written. They're few enough to stay in the nearest cache.
const batch_size = 1024

// Returns the patches' grasps, in the same order.
//
// Runs have any length, so writing them straight to the result would take a branch that's hard to
// predict for each. Their places' numbers are listed first, which is 12 times less to store, so
// each run can store as many as the longest would, and the next overwrites the excess.
pub simd fn grasps_of(patches: [Patch], anchor: Column) -> List<Grasp> {
  var grasps = List<Grasp>(), numbers = [u16(0); batch_size + 64], count = 0
  grasps.reserve_exact(patches.sum(patch => patch.places.count_ones()) + lanes)
  for i, patch in patches {
    var rest = patch.places
    while rest != 0 {
      first = patch.start +% u16(masks.first_set_bit(rest))
      (run, after) = first_run(rest)
      edit spare = numbers[count..count + 64]
      for k in 0..64 { spare[k] = first +% u16(k) }
      count += run.count_ones()
      rest = after

      // Whole batches keep the result's vectors aligned as its first is, which is much faster.
      if count >= batch_size {
        write(edit grasps, numbers, batch_size, patch, anchor)
        numbers.copy_items(batch_size, 0, 64)
        count -= batch_size
      }
    }

    if not (patches.get(i + 1) is some(next)
        and next.score == patch.score
        and next.band_y == patch.band_y) {
      write(edit grasps, numbers, count, patch, anchor)
      count = 0
    }
  }

  grasps
}

// Adds a grasp for each of the first `count` places, which have this patch's band and score.
simd fn write(edit grasps: List<Grasp>, numbers: [u16], count: Size, patch: Patch, anchor: Column) {
  require count <= batch_size, numbers.size >= batch_size + lanes

  hint.no_inline()

  Patch { band_y, score, .. } = patch
  size = grasps.size + count
  for at in 0..count by lanes {
    // These have to be whole vectors of their own, or the pushes aren't vectorized.
    var xs = [i16(0); lanes], rows = [u16(0); lanes]
    for k in 0..lanes { xs[k] = i16(numbers[at + k] & 127) - i16(anchor) }
    for k in 0..lanes { rows[k] = numbers[at + k] >> 7 }
    for k in 0..lanes { grasps.push(Grasp { x: xs[k], y: band_y + rows[k], score }) }
  }

  grasps.truncate(size)
}
