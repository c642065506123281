// What a list of patches stands for.

part of patches

// The bit after the first run of set bits, which is where a carry into that run stops.
pub spec fn run_end(word: u64) -> Int {
  claim result <= 64 and (word == 0 or word.trailing_zeros() < result)

  (word +% (word & (0 -% word))).trailing_zeros()
}

proof fn run_is_carried_away(word: u64) {
  spec carried = word +% (word & (0 -% word))

  claim every k in 0..64 {
    has_bit(word ^ (word & carried), k) == (word.trailing_zeros() <= k < carried.trailing_zeros())
  } by bits

  claim every k in 0..64 {
    has_bit(word & carried, k) == (has_bit(word, k) and k >= carried.trailing_zeros())
  } by bits
}

// The index of a patch's bit 0.
pub spec fn Patch.origin(self) -> Int { row_width * @band_y + @start }

pub spec fn Patch.has(self, index: Int) -> Bool {
  opaque

  claim if result { @origin() <= index < @origin() + 64 and @places != 0 }

  has_bit(@places, index - @origin())
}

// Whether each of a patch's places is a seal, which has the number of flaws that the patch says.
pub spec fn Patch.is_right(self, search: Search) -> Bool {
  every index: PlaceIndex {
    if @has(index) { search.seals(index) and search.flaws(index) == @flaws }
  }
}

// Whether all of one patch's places have to be offered before any of another's.
pub spec fn outranks(a: Patch, b: Patch) -> Bool {
  opaque

  claim if a.flaws < b.flaws { result }

  every first: PlaceIndex, second: PlaceIndex {
    if a.has(first) and b.has(second) { a.flaws < b.flaws or a.flaws == b.flaws and first < second }
  }
}

pub spec fn offers(patches: [Patch], index: Int) -> Bool {
  opaque

  any patch in patches { patch.has(index) }
}

pub spec fn ties_are_in_order(patches: [Patch]) -> Bool {
  every j in 0..patches.size {
    every i in 0..j {
      if patches[i].flaws == patches[j].flaws { outranks(patches[i], patches[j]) }
    }
  }
}

// Whether the patches are right, and only need a stable sort by their flaws.
pub spec fn is_sound(patches: [Patch], search: Search) -> Bool {
  opaque

  ties_are_in_order(patches) and every patch in patches { patch.is_right(search) }
}

// A patch can be added once it's past every place in the list that has as many flaws.
pub proof fn can_add(patches: [Patch], patch: Patch, search: Search) {
  require is_sound(patches, search), patch.is_right(search)
  require every earlier: PlaceIndex, index: PlaceIndex {
    if offers(patches, earlier) and search.flaws(earlier) == patch.flaws and patch.has(index) {
      earlier < index
    }
  }

  claim is_sound(patches + [patch], search)
  claim every index: PlaceIndex {
    offers(patches + [patch], index) == (offers(patches, index) or patch.has(index))
  }

  prove every other in patches {
    if other.flaws == patch.flaws { outranks(other, patch) }
  }
}

pub proof fn merging_joins(a: Patch, b: Patch) {
  require a.origin() == b.origin()
  claim every index: PlaceIndex {
    Patch { ..a, places: a.places | b.places }.has(index) == (a.has(index) or b.has(index))
  }
}

pub proof fn none_is_offered(search: Search) {
  claim is_sound([], search) and every index: PlaceIndex { not offers([], index) }
}

pub spec fn is_in_rank(patches: [Patch]) -> Bool {
  every j in 0..patches.size {
    every i in 0..j { outranks(patches[i], patches[j]) }
  }
}

// Whether `link` is the first patch from `start` on that has this many flaws, or else the end.
spec fn is_next_with(patches: [Patch], flaws: Int, start: Int, link: Int) -> Bool {
  0 <= start <= link <= patches.size
    and (link == patches.size or patches[link].flaws == flaws)
    and every i in start..link { patches[i].flaws != flaws }
}

// Whether the patches with fewer flaws have been ranked, and those with this many up to `end`.
spec fn has_ranked(
  ranked: [Patch],
  before: [Patch],
  patches: [Patch],
  flaws: Int,
  end: Int,
) -> Bool {
  is_in_rank(ranked)
    and (every patch in ranked { before.has(patch) or patches.has(patch) })
    and (every patch in before { ranked.has(patch) })
    and every i, patch in patches {
      if patch.flaws < flaws or patch.flaws == flaws and i < end {
        ranked.has(patch)
      } else {
        every done in ranked { outranks(done, patch) }
      }
    }
}
