// Grasps are found and ranked in patches, which are far fewer, and only then written out.

part proofs/grasps, proofs/patches

import masks
import ./cells { Column, most_rows, row_width }
import ./ranking { Grasp, is_earlier, is_ranked }
import ./search { PlaceIndex, Search }

// The number of rows in a band, whose places can then be numbered in 16 bits.
pub const band_height = 512

// A row that a cup's top may be on, which can be above the frame.
pub type FrameRow = Int where -most_rows <= it <= most_rows

// The number of the first place in one half of a row.
type Start = u16 where it % 64 == 0

// Some places in one half of a row, which all have the same number of flaws. Bit k of `places` is
// the place numbered `start + k` in reading order, in the band that begins at row `band_y`.
pub data Patch { places: u64, start: Start, band_y: FrameRow, flaws: Size }

// Makes a patch with no flaws. `half` counts halves of rows, from the start of the band's row
// `top`.
pub inline fn Patch.new(places: u64, band_y: FrameRow, top: Size, half: Size) -> Patch {
  require 2 * top + half < 2 * band_height

  Patch { places, start: u16(row_width * top + 64 * half), band_y, flaws: 0 }
}

// The index of a patch's bit 0.
pub spec fn Patch.origin(self) -> Int { row_width * @band_y + @start }

pub spec fn Patch.has(self, index: Int) -> Bool {
  opaque

  claim if result { @origin() <= index < @origin() + 64 and @places != 0 }

  has_bit(@places, index - @origin())
}

// Whether each of a patch's places is a seal, which has the number of flaws that the patch says.
pub spec fn Patch.is_right(self, search: Search) -> Bool {
  every index: PlaceIndex {
    if @has(index) { search.seals(index) and search.flaws(index) == @flaws }
  }
}

pub spec fn offers(patches: [Patch], index: Int) -> Bool {
  opaque

  any patch in patches { patch.has(index) }
}

// Whether all of one patch's places have to be offered before any of another's.
pub spec fn outranks(a: Patch, b: Patch) -> Bool {
  opaque

  claim if a.flaws < b.flaws { result }

  every first: PlaceIndex, second: PlaceIndex {
    if a.has(first) and b.has(second) { a.flaws < b.flaws or a.flaws == b.flaws and first < second }
  }
}

pub spec fn is_in_rank(patches: [Patch]) -> Bool {
  every j in 0..patches.size {
    every i in 0..j { outranks(patches[i], patches[j]) }
  }
}

pub spec fn ties_are_in_order(patches: [Patch]) -> Bool {
  every j in 0..patches.size {
    every i in 0..j {
      if patches[i].flaws == patches[j].flaws { outranks(patches[i], patches[j]) }
    }
  }
}

// Whether the patches are right, and only need a stable sort by their flaws.
pub spec fn is_sound(patches: [Patch], search: Search) -> Bool {
  opaque

  ties_are_in_order(patches) and every patch in patches { patch.is_right(search) }
}

// The bit after the first run of set bits, which is where a carry into that run stops.
pub spec fn run_end(word: u64) -> Int {
  claim result <= 64 and (word == 0 or word.trailing_zeros() < result)

  (word +% (word & (0 -% word))).trailing_zeros()
}

// Splits the first run of set bits from the rest.
pub inline fn first_run(word: u64) -> (u64, u64) {
  spec start = masks.first_set_bit(word)
  spec end = run_end(word)

  claim result.0.count_ones() + result.1.count_ones() == word.count_ones() by bits
  claim every k in 0..64 { has_bit(result.0, k) == (start <= k < end) }
  claim every k in 0..64 { has_bit(result.1, k) == (has_bit(word, k) and k >= end) }
  claim every k in start..end { has_bit(word, k) }

  rest = word & (word +% (word & (0 -% word)))
  proof run_is_carried_away(word)
  (word ^ rest, rest)
}

// Adds patches to the end of `ranked`, from the fewest flaws to the most. Ties keep their order.
pub fn add_ranked(edit ranked: List<Patch>, patches: [Patch]) {
  proved require is_in_rank(ranked) and ties_are_in_order(patches)
  proved require every first in ranked, second in patches { outranks(first, second) }
  claim is_in_rank(ranked)
  claim every patch in ranked { (old ranked).has(patch) or patches.has(patch) }
  claim every patch in old ranked { ranked.has(patch) }
  claim every patch in patches { ranked.has(patch) }

  // The patches with each number of flaws form a chain, which ends at `patches.size`.
  var most_flaws: Size = 0
  for i, patch in patches {
    invariant every done in 0..i { patches[done].flaws <= most_flaws }

    most_flaws = max(most_flaws, patch.flaws)
  }

  var firsts = List<Size>.filled(most_flaws + 1, patches.size)
  var next = List<Size>.filled(patches.size, 0)
  for i, patch in reverse patches {
    invariant every flaws, first in firsts { is_next_with(patches, flaws, i, first) }
    invariant every j in i..patches.size { is_next_with(patches, patches[j].flaws, j + 1, next[j]) }

    next[i] = replace(edit firsts[patch.flaws], i)
  }

  ranked.reserve(patches.size)
  for flaws, first in firsts {
    // The chains with fewer flaws have been added whole.
    invariant has_ranked(ranked, old ranked, patches, flaws, 0)

    var i = first
    while i < patches.size {
      invariant i <= patches.size and (i == patches.size or patches[i].flaws == flaws)
      invariant has_ranked(ranked, old ranked, patches, flaws, i)
      decreases patches.size - i

      ranked.push(patches[i])
      i = next[i]
    }
  }
}

// The number of grasps that are written by one pass of vector code.
const lanes = 32

// The most places that wait to be written. They're few enough to stay in the nearest cache.
const batch_size = 1024

// The room that listing one patch takes. It has up to 64 places, and its last run stores 64 numbers
// however short it is. A patch can begin just before a batch is full, so this much follows a batch.
const room_for_a_patch = 2 * 64

// The numbers of the places that a patch has among its first `end` bits.
pub spec fn Patch.numbers(self, end: Int) -> [u16] {
  require 0 <= end <= 64

  if end == 0 { return [] }
  if has_bit(@places, end - 1) {
    @numbers(end - 1) + [u16(@start + end - 1)]
  } else {
    @numbers(end - 1)
  }
}

spec fn grasp_for(number: u16, anchor: Column, band_y: FrameRow, score: Int) -> Grasp {
  Grasp { x: Int(number) % row_width - anchor, y: band_y + Int(number) / row_width, score }
}

spec fn grasps_for(numbers: [u16], anchor: Column, band_y: FrameRow, score: Int) -> [Grasp] {
  opaque

  claim result.size == numbers.size
  claim every i in 0..numbers.size { result[i] == grasp_for(numbers[i], anchor, band_y, score) }

  numbers.map(number => grasp_for(number, anchor, band_y, score))
}

pub spec fn all_grasps(patches: [Patch], anchor: Column, best_score: Int) -> [Grasp] {
  require 0 <= best_score <= Int.max_value()

  last = patches.last() else return []
  all_grasps(patches[..patches.size - 1], anchor, best_score)
    + grasps_for(last.numbers(64), anchor, last.band_y, best_score - last.flaws)
}

// Returns the patches' grasps, in the same order.
//
// Runs have any length, so writing them straight to the result would take a branch that's hard to
// predict for each. Their places' numbers are listed first, which is 12 times less to store, so
// each run can store as many as the longest would, and the next overwrites the excess.
pub simd fn grasps_of(patches: [Patch], anchor: Column, best_score: Int) -> List<Grasp> {
  require best_score >= 0
  claim result == all_grasps(patches, anchor, best_score)

  var grasps = List<Grasp>(), numbers = [u16(0); batch_size + room_for_a_patch], done = 0
  grasps.reserve_exact(patches.sum(patch => patch.places.count_ones()) + lanes)
  while done < patches.size {
    invariant grasps == all_grasps(patches[..done], anchor, best_score)

    Patch { band_y, flaws, .. } = patches[done]
    var count = 0
    loop {
      invariant 0 <= count < 64 and done <= patches.size
      invariant grasps + grasps_for(numbers[..count], anchor, band_y, best_score - flaws)
        == all_grasps(patches[..done], anchor, best_score)

      while count < batch_size
          and patches.get(done) is some(patch)
          and patch.flaws == flaws
          and patch.band_y == band_y {
        invariant 0 <= count < batch_size + 64 and done <= patches.size
        invariant grasps + grasps_for(numbers[..count], anchor, band_y, best_score - flaws)
          == all_grasps(patches[..done], anchor, best_score)

        spec waiting = numbers[..count]
        count += patch.list_places(edit numbers[count..count + room_for_a_patch])
        prove numbers[..count] == waiting + patch.numbers(64)
        proof grasps_join(waiting, patch.numbers(64), anchor, band_y, best_score - flaws)
        done += 1
      }

      // Whole batches keep the result's vectors aligned as its first is, which is much faster.
      write(edit grasps, numbers, min(count, batch_size), anchor, band_y, best_score - flaws)
      if count < batch_size { break }
      spec waiting = numbers[batch_size..count]
      prove numbers[..count] == numbers[..batch_size] + waiting
      proof grasps_join(numbers[..batch_size], waiting, anchor, band_y, best_score - flaws)
      numbers.copy_items(batch_size, 0, 64)
      count -= batch_size
      prove numbers[..count] == waiting
    }
  }

  grasps
}

// Stores the numbers of the patch's places, followed by junk, and returns how many it has.
inline fn Patch.list_places(self, edit numbers: [u16]) -> Int {
  require numbers.size == room_for_a_patch
  claim 0 <= result <= 64 and numbers[..result] == @numbers(64)

  var rest = @places, count = 0
  spec var done = 0
  loop {
    invariant 0 <= count <= done <= 64 and numbers[..count] == @numbers(done)
    invariant every k in 0..64 { has_bit(rest, k) == (has_bit(@places, k) and k >= done) }

    first = @start +% u16(masks.first_set_bit(rest))
    (run, after) = first_run(rest)
    spec start = masks.first_set_bit(rest)
    spec end = run_end(rest)
    proof cells.counts_a_run(run, start, end)
    proof gaps_add_nothing(self, done, start)
    proof runs_count_up(self, start, end)

    edit spare = numbers[count..count + 64]
    for k in 0..64 { spare[k] = first +% u16(k) }
    count += run.count_ones()
    spec done = end
    prove numbers[..count] == @numbers(done)
    if after == 0 {
      proof gaps_add_nothing(self, done, 64)
      return count
    }

    rest = after
  }
}

// Adds a grasp for each of the first `count` places, which are in the band that begins at `band_y`.
simd fn write(
  edit grasps: List<Grasp>,
  numbers: [u16],
  count: Size,
  anchor: Column,
  band_y: FrameRow,
  score: Int,
) {
  require count <= batch_size, numbers.size >= batch_size + lanes
  claim grasps == old grasps + grasps_for(numbers[..count], anchor, band_y, score)

  size = grasps.size + count
  for at in 0..count by lanes {
    invariant grasps.size == (old grasps).size + at and grasps[..(old grasps).size] == old grasps

    // These have to be whole vectors of their own, or the pushes aren't vectorized.
    var xs = [i16(0); lanes], rows = [u16(0); lanes]
    for k in 0..lanes { xs[k] = i16(numbers[at + k] & 127) - i16(anchor) }
    for k in 0..lanes { rows[k] = numbers[at + k] >> 7 }
    for k in 0..lanes {
      invariant every i in 0..at + k {
        grasps[(old grasps).size + i] == grasp_for(numbers[i], anchor, band_y, score)
      }

      grasps.push(Grasp { x: xs[k], y: band_y + rows[k], score })
    }
  }

  grasps.truncate(size)
}
