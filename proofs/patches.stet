// Why patches can be split, merged, added and ranked without losing a place or its order.

part of patches

proof fn run_is_carried_away(word: u64) {
  spec carried = word +% (word & (0 -% word))

  claim every k in 0..64 {
    has_bit(word ^ (word & carried), k) == (word.trailing_zeros() <= k < carried.trailing_zeros())
  } by bits

  claim every k in 0..64 {
    has_bit(word & carried, k) == (has_bit(word, k) and k >= carried.trailing_zeros())
  } by bits
}

// A patch can be added once it's past every place in the list that has as many flaws.
pub proof fn can_add(patches: [Patch], patch: Patch, search: Search) {
  require is_sound(patches, search), patch.is_right(search)
  require every earlier: PlaceIndex, index: PlaceIndex {
    if offers(patches, earlier) and search.flaws(earlier) == patch.flaws and patch.has(index) {
      earlier < index
    }
  }

  claim is_sound(patches + [patch], search)
  claim every index: PlaceIndex {
    offers(patches + [patch], index) == (offers(patches, index) or patch.has(index))
  }

  prove every other in patches {
    if other.flaws == patch.flaws { outranks(other, patch) }
  }
}

pub proof fn merging_joins(a: Patch, b: Patch) {
  require a.origin() == b.origin()
  claim every index: PlaceIndex {
    Patch { ..a, places: a.places | b.places }.has(index) == (a.has(index) or b.has(index))
  }
}

pub proof fn none_is_offered(search: Search) {
  claim is_sound([], search) and every index: PlaceIndex { not offers([], index) }
}

// Whether `link` is the first patch from `start` on that has this many flaws, or else the end.
spec fn is_next_with(patches: [Patch], flaws: Int, start: Int, link: Int) -> Bool {
  0 <= start <= link <= patches.size
    and (link == patches.size or patches[link].flaws == flaws)
    and every i in start..link { patches[i].flaws != flaws }
}

// Whether the patches with fewer flaws have been ranked, and those with this many up to `end`.
spec fn has_ranked(
  ranked: [Patch],
  before: [Patch],
  patches: [Patch],
  flaws: Int,
  end: Int,
) -> Bool {
  is_in_rank(ranked)
    and (every patch in ranked { before.has(patch) or patches.has(patch) })
    and (every patch in before { ranked.has(patch) })
    and every i, patch in patches {
      if patch.flaws < flaws or patch.flaws == flaws and i < end {
        ranked.has(patch)
      } else {
        every done in ranked { outranks(done, patch) }
      }
    }
}
