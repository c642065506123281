// The grasps that patches stand for.

part of patches

// The numbers of the places that a patch has among its first `end` bits.
pub spec fn Patch.numbers(self, end: Int) -> [u16] {
  require 0 <= end <= 64

  if end == 0 { return [] }
  if has_bit(@places, end - 1) {
    @numbers(end - 1) + [u16(@start + end - 1)]
  } else {
    @numbers(end - 1)
  }
}

spec fn grasp_for(number: u16, anchor: Column, band_y: Offset, score: Int) -> Grasp {
  Grasp { x: Int(number) % row_width - anchor, y: band_y + Int(number) / row_width, score }
}

spec fn grasps_for(numbers: [u16], anchor: Column, band_y: Offset, score: Int) -> [Grasp] {
  opaque

  claim result.size == numbers.size
  claim every i in 0..numbers.size { result[i] == grasp_for(numbers[i], anchor, band_y, score) }

  numbers.map(number => grasp_for(number, anchor, band_y, score))
}

pub spec fn all_grasps(patches: [Patch], anchor: Column, best_score: Int) -> [Grasp] {
  require 0 <= best_score <= Int.max_value()

  last = patches.last() else return []
  all_grasps(patches[..patches.size - 1], anchor, best_score)
    + grasps_for(last.numbers(64), anchor, last.band_y, best_score - last.flaws)
}

proof fn grasps_join(a: [u16], b: [u16], anchor: Column, band_y: Offset, score: Int) {
  claim grasps_for(a + b, anchor, band_y, score)
    == grasps_for(a, anchor, band_y, score) + grasps_for(b, anchor, band_y, score)
}

proof fn gaps_add_nothing(patch: Patch, start: Int, end: Int) {
  require 0 <= start <= end <= 64, every k in start..end { not has_bit(patch.places, k) }
  claim patch.numbers(end) == patch.numbers(start)
}

proof fn runs_count_up(patch: Patch, start: Int, end: Int) {
  spec before = patch.numbers(start)

  require 0 <= start <= end <= 64, every k in start..end { has_bit(patch.places, k) }

  claim patch.numbers(end).size == before.size + end - start
  claim every i, number in patch.numbers(end) {
    number == if i < before.size { Int(before[i]) } else { patch.start + start + i - before.size }
  }
}
