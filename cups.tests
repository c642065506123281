test "a cup's mask is its rim and what's inside" {
  cup = Cup.parse(".#.\n#o#\n.#.")
  expect cup.rim == [U128 { low: 0b010 }, U128 { low: 0b101 }, U128 { low: 0b010 }]
  expect cup.mask == [U128 { low: 0b010 }, U128 { low: 0b111 }, U128 { low: 0b010 }]
  expect cup.best_score() == 5
}

test "a cell that's given as both rim and inside counts once" {
  cup = Cup.new([U128 { low: 0b101 }], [U128 { low: 0b111 }])
  expect cup == Cup.parse("#o#")
}

test "a cup needs a rim, and an inside of the same height" {
  expect Cup.new([], []) fails :no_rim
  expect Cup.parse("oo\n..") fails :no_rim
  expect Cup.new([u128.max_value], []) fails :heights_differ
  expect Cup.parse("#x#") fails :unknown_symbol(0, 1)
  expect "{CupError.no_rim}" == "the cup has no rim cells"
  expect "{CupError.heights_differ}"
    == "the cup's rim and its inside have different numbers of rows"
}

test "a cup's other faults are reported ahead of its lack of a rim" {
  expect Cup.new([u128.zero], [u128.zero; 2]) fails :heights_differ
  expect Cup.parse("oo\nx") fails :unknown_symbol(1, 0)
}

test "round cups" {
  expect Cup.round(1, 1) == Cup.parse("#")
  expect Cup.round(4, 2) == Cup.parse(".##.\n####\n####\n.##.")
  expect Cup.round(4, 1) == Cup.round(4, 2)
  expect Cup.round(5, 1) == Cup.parse(".###.\n##o##\n#ooo#\n##o##\n.###.")
  expect Cup.round(7, 1).best_score() == 37
  expect Cup.round(7, 1) == Cup.parse("""
    ..###..
    .##o##.
    ##ooo##
    #ooooo#
    ##ooo##
    .##o##.
    ..###..
    """)
}

test "a thin round rim that has no corner to fill gains no cells" {
  expect Cup.round(2, 1) == Cup.parse("##\n##")
  expect Cup.round(3, 1) == Cup.parse("###\n#o#\n###")
  expect Cup.round(6, 1) == Cup.parse(".####.\n##oo##\n#oooo#\n#oooo#\n##oo##\n.####.")
  expect Cup.round(9, 1) == Cup.parse("""
    ..#####..
    .##ooo##.
    ##ooooo##
    #ooooooo#
    #ooooooo#
    #ooooooo#
    ##ooooo##
    .##ooo##.
    ..#####..
    """)
}

test "the cells of large round cups, and how many of them are rim" {
  (diameter, rim_width, in_all, in_rim) =
    each((24, 1, 448, 92), (24, 2, 448, 132), (128, 1, 12_892, 508))
  cup = Cup.round(diameter, rim_width)
  expect cup.best_score() == in_all
  expect cup.rim.sum(row => row.count_ones()) == in_rim
}

test "a round cup of any size has no gap in its rim, at a side or at a corner" {
  cup = Cup.round(each(1..=128), each(1, 2, 128))
  expect cup.rim[0] != u128.zero
  for row in 0..cup.rim.size {
    inside = cup.mask[row].bit_xor(cup.rim[row])
    for near_row in row - 1..=row + 1 {
      near = cup.mask.get(near_row) else u128.zero
      for neighbors in [near.shl(1), near, near.shr(1)] {
        expect inside.bit_and(neighbors) == inside
      }
    }
  }
}

test "a round cup is all rim once its rim reaches the middle" {
  (diameter, rim_width, in_all, inside) =
    each((128, 63, 12_892, 4), (128, 64, 12_892, 0), (5, 3, 21, 0), (5, 128, 21, 0))
  cup = Cup.round(diameter, rim_width)
  expect cup.best_score() == in_all
  expect cup.rim.sum(row => row.count_ones()) == in_all - inside
}
