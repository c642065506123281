// Why the patches' grasps are just their places, and are ranked as the patches are.

part of patches

proof fn grasps_join(a: [u16], b: [u16], anchor: Column, band_y: FrameRow, score: Int) {
  claim grasps_for(a + b, anchor, band_y, score)
    == grasps_for(a, anchor, band_y, score) + grasps_for(b, anchor, band_y, score)
}

proof fn gaps_add_nothing(patch: Patch, start: Int, end: Int) {
  require 0 <= start <= end <= 64, every k in start..end { not has_bit(patch.places, k) }
  claim patch.numbers(end) == patch.numbers(start)
}

proof fn runs_count_up(patch: Patch, start: Int, end: Int) {
  spec before = patch.numbers(start)

  require 0 <= start <= end <= 64, every k in start..end { has_bit(patch.places, k) }

  claim patch.numbers(end).size == before.size + end - start
  claim every i, number in patch.numbers(end) {
    number == if i < before.size { Int(before[i]) } else { patch.start + start + i - before.size }
  }
}

// Whether a grasp is at one of the patch's places, and has the patch's score.
pub spec fn Patch.gives(self, grasp: Grasp, anchor: Int, best_score: Int) -> Bool {
  0 <= grasp.x + anchor < row_width
    and @has(index_of(grasp, anchor))
    and grasp.score == best_score - @flaws
}

pub spec fn index_of(grasp: Grasp, anchor: Int) -> Int { row_width * grasp.y + grasp.x + anchor }

proof fn numbers_are_places(patch: Patch, end: Int) {
  spec numbers = patch.numbers(end)

  require 0 <= end <= 64

  claim every number in numbers {
    has_bit(patch.places, Int(number) - patch.start) and number < patch.start + end
  }

  claim every k in 0..end {
    if has_bit(patch.places, k) {
      any number in numbers { number == patch.start + k }
    }
  }

  claim every j in 0..numbers.size {
    every i in 0..j { numbers[i] < numbers[j] }
  }

  if end > 0 { numbers_are_places(patch, end - 1) }
}

proof fn patch_gives_its_grasps(patch: Patch, anchor: Column, best_score: Int) {
  spec grasps = grasps_for(patch.numbers(64), anchor, patch.band_y, best_score - patch.flaws)

  require 0 <= best_score <= Int.max_value()

  claim every grasp in grasps { patch.gives(grasp, anchor, best_score) }
  claim every index: PlaceIndex {
    if patch.has(index) { has_index(grasps, index, anchor) }
  }

  claim is_ranked(grasps)

  numbers_are_places(patch, 64)
  prove every i, number in patch.numbers(64) {
    index_of(grasps[i], anchor) == row_width * patch.band_y + number
  }
}

pub spec fn has_index(grasps: [Grasp], index: Int, anchor: Int) -> Bool {
  any grasp in grasps { index_of(grasp, anchor) == index }
}

pub proof fn patches_give_their_grasps(patches: [Patch], anchor: Column, best_score: Int) {
  spec grasps = all_grasps(patches, anchor, best_score)

  require 0 <= best_score <= Int.max_value()

  claim every grasp in grasps {
    any patch in patches { patch.gives(grasp, anchor, best_score) }
  }

  claim every patch in patches, index: PlaceIndex {
    if patch.has(index) { has_index(grasps, index, anchor) }
  }

  if patches.last() is some(last) {
    patches_give_their_grasps(patches[..patches.size - 1], anchor, best_score)
    patch_gives_its_grasps(last, anchor, best_score)
  }
}

pub proof fn grasps_keep_their_rank(patches: [Patch], anchor: Column, best_score: Int) {
  require 0 <= best_score <= Int.max_value(), is_in_rank(patches)
  claim is_ranked(all_grasps(patches, anchor, best_score))

  if patches.last() is some(last) {
    before = patches[..patches.size - 1]
    grasps_keep_their_rank(before, anchor, best_score)
    patches_give_their_grasps(before, anchor, best_score)
    patch_gives_its_grasps(last, anchor, best_score)
    prove every patch in before, a: Grasp, b: Grasp {
      if patch.gives(a, anchor, best_score) and last.gives(b, anchor, best_score) {
        a.score > b.score or a.score == b.score and is_earlier(a, b)
      }
    } by {
      prove outranks(patch, last)
    }
  }
}
