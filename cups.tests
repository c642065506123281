test "a cup's mask is its rim and what's inside" {
  cup = Cup.parse(".#.\n#o#\n.#.")
  expect cup.rim == [U128 { low: 0b010 }, U128 { low: 0b101 }, U128 { low: 0b010 }]
  expect cup.mask == [U128 { low: 0b010 }, U128 { low: 0b111 }, U128 { low: 0b010 }]
  expect cup.best_score() == 5
}

test "a cell that's given as both rim and inside counts once" {
  cup = Cup.new([U128 { low: 0b101 }], [U128 { low: 0b111 }])
  expect cup == Cup.parse("#o#")
}

test "a cup needs a rim, and an inside of the same height" {
  expect Cup.new([], []) fails :no_rim
  expect Cup.parse("oo\n..") fails :no_rim
  expect Cup.new([u128.max_value], []) fails :heights_differ
  expect Cup.parse("#x#") fails :unknown_symbol(0, 1)
  expect "{CupError.no_rim}" == "the cup has no rim cells"
  expect "{CupError.heights_differ}"
    == "the cup's rim and its inside have different numbers of rows"
}

test "round cups" {
  expect Cup.round(1, 1) == Cup.parse("#")
  expect Cup.round(4, 2) == Cup.parse(".##.\n####\n####\n.##.")
  expect Cup.round(7, 1) == Cup.parse("""
    ..###..
    .#ooo#.
    #ooooo#
    #ooooo#
    #ooooo#
    .#ooo#.
    ..###..
    """)
}

test "a round cup of any size has no gap in its rim" {
  cup = Cup.round(each(1..=128), each(1, 2, 128))
  expect cup.rim[0] != u128.zero
  for row in 0..cup.rim.size {
    inside = cup.mask[row].bit_xor(cup.rim[row])
    above = cup.mask.get(row - 1) else u128.zero
    below = cup.mask.get(row + 1) else u128.zero
    for neighbors in [above, below, cup.mask[row].shl(1), cup.mask[row].shr(1)] {
      expect inside.bit_and(neighbors) == inside
    }
  }
}
