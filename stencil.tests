import ./drawing

fn shape(text: Str) -> List<U128> { drawing.rows_with(text, '#') }

test "rows that mirror each other share their steps" {
  expect stencil_of(shape(".###.\n#...#\n#...#\n.###."), anchor: 0) == [
    :start(0),
    :join(3),
    :lengthen(1),
    :lengthen(1),
    :keep(1),
    :start(1),
    :join(2),
    :keep(0),
    :keep(4),
  ]
}

test "a longer run builds on the one before it, and a shorter one starts again" {
  expect stencil_of(shape("\n#.##.#"), anchor: 2)
    == [:start(1), :keep(-2), :lengthen(1), :keep(0), :start(1), :keep(3)]
}

test "a whole row's run doubles in steps that fit in half of it" {
  expect stencil_of([u128.max_value], anchor: 0).filter_map(step => {
    if step is :lengthen(more) { Int(more) } else { none }
  }) == [1, 2, 4, 8, 16, 32, 63, 1]
}
