// How far the scan has got, and why what it ends with is the plain scan's answer.

part of fast

proof fn stencils_find_seals(
  rim_stencil: [Step],
  inside_stencil: [Step],
  inside: [U128],
  search: Search,
) {
  require is_inside_of(inside, search.cup)
  require is_stencil_of(rim_stencil, search.cup.rim, search.anchor),
    is_stencil_of(inside_stencil, inside, search.anchor)
  claim every index: PlaceIndex {
    search.seals(index) == passes(rim_stencil, search.frame, place_of(index), y_of(index))
      and if search.seals(index) {
        (search.flaws(index) == 0)
          == passes(inside_stencil, search.frame, place_of(index), y_of(index))
      }
  } by {
    stencil.passes_where_flat(
      rim_stencil,
      search.cup.rim,
      search.anchor,
      search.frame,
      place_of(index),
      y_of(index),
    )
    stencil.passes_where_flat(
      inside_stencil,
      inside,
      search.anchor,
      search.frame,
      place_of(index),
      y_of(index),
    )
    if search.seals(index) { flaws.seal_has_flaws(search, inside, index) }
  }
}

// A rim's first and last rows both have to be in the frame.
proof fn seals_are_in_range(search: Search, first_y: Int, end_y: Int) {
  spec rim = search.cup.rim
  spec last = search.frame.size - end_y

  require 0 <= -first_y < rim.size,
    rim[-first_y] != u128.zero,
    0 <= last < rim.size,
    rim[last] != u128.zero

  claim every index: PlaceIndex {
    if search.seals(index) { row_width * first_y <= index < row_width * end_y }
  }
}

proof fn flawless_seals_come_first(flawless: [Patch], flawed: [Patch], search: Search, y: Int) {
  require has_found_above(flawless, flawed, search, y)
  claim is_in_rank(flawless) and ties_are_in_order(flawed)
  claim every first in flawless, second in flawed { outranks(first, second) }

  prove has_found(flawless, search, false, row_width * y)
    and has_found(flawed, search, true, row_width * y)
  prove every patch in flawless, index: PlaceIndex {
    if patch.has(index) { offers(flawless, index) and patch.flaws == 0 }
  }
}

// Whether the patches have every seal and nothing else, in the order that they're to be offered.
spec fn is_answer(patches: [Patch], search: Search) -> Bool {
  opaque

  is_in_rank(patches)
    and (every patch in patches { patch.is_right(search) })
    and every index: PlaceIndex {
      if search.seals(index) { offers(patches, index) }
    }
}

proof fn ranking_loses_nothing(
  ranked: [Patch],
  flawless: [Patch],
  flawed: [Patch],
  search: Search,
  y: Int,
) {
  require has_found_above(flawless, flawed, search, y), is_in_rank(ranked)
  require every index: PlaceIndex {
    if search.seals(index) { index < row_width * y }
  }

  require every patch in ranked { flawless.has(patch) or flawed.has(patch) }
  require every patch in flawless { ranked.has(patch) }
  require every patch in flawed { ranked.has(patch) }
  claim is_answer(ranked, search)

  prove every index: PlaceIndex {
    if offers(flawless, index) or offers(flawed, index) { offers(ranked, index) }
  }
}

proof fn answers_keep_the_rules(ranked: [Patch], search: Search, best_score: Int) {
  spec grasps = patches.all_grasps(ranked, search.anchor, best_score)

  require is_answer(ranked, search), 0 <= best_score <= Int.max_value()
  require best_score == cell_count(search.cup.mask, search.cup.mask.size)
  require any row in search.cup.rim { is_set(row, search.anchor) }

  claim all_seal(search.frame, search.cup, grasps)
  claim has_every_seal(search.frame, search.cup, grasps)
  claim is_ranked(grasps)
  claim if ranked.size == 0 {
    every x: Int, y: Int { not lies_flat(search.frame, search.cup.rim, x, y) }
  }

  patches.patches_give_their_grasps(ranked, search.anchor, best_score)
  patches.grasps_keep_their_rank(ranked, search.anchor, best_score)
  prove every patch in ranked, grasp: Grasp {
    if patch.gives(grasp, search.anchor, best_score) { all_seal(search.frame, search.cup, [grasp]) }
  } by {
    index = patches.index_of(grasp, search.anchor)
    prove search.seals(index) and search.flaws(index) == patch.flaws
  }

  prove every x: Int, y: Int {
    if lies_flat(search.frame, search.cup.rim, x, y) { has_offset(grasps, x, y) }
  } by {
    index = row_width * y + x + search.anchor
    prove offers(ranked, index)
    prove patches.has_index(grasps, index, search.anchor)
  }
}
