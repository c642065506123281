test "a row's leftmost cell is its lowest bit" {
  column = each(0..row_width)
  expected = U128 { low: 1 }.shl(column)
  expect row_where(each_column => each_column == column) == expected
  expect parse_frame(".".repeat(column) + "#") == [expected]
}

test "a drawing has a row for each line, even a blank one" {
  expect parse_frame("") == []
  expect parse_frame("#.#\r\n\n.#\n") == [U128 { low: 0b101 }, u128.zero, U128 { low: 0b10 }]
  expect parse_frame("#".repeat(128)) == [u128.max_value]
}

test "a drawing is refused if it's too wide or has an unknown symbol" {
  expect parse_frame("#\n" + ".".repeat(129)) fails :too_wide(1)
  expect parse_frame("##\n#.o") fails :unknown_symbol(1, 2)
  expect parse_frame("#é") fails :unknown_symbol(0, 1)
  expect "{DrawingError.too_wide(1)}" == "row 1 has more than 128 cells"
  expect "{DrawingError.unknown_symbol(1, 2)}" == "row 1 has an unknown symbol in column 2"
}

test "the first line with a fault is reported, and for an unknown symbol before its width" {
  expect parse_frame("#".repeat(129) + "x") fails :unknown_symbol(0, 129)
  expect parse_frame("#".repeat(129) + "\nx") fails :too_wide(0)
}

const ring = ".#.\n#o#\n.#."

test "one broken cell under the rim breaks the seal, and one inside it costs a point" {
  (x, y) = (each(0..3), each(0..3))
  var frame = parse_frame("###\n###\n###")
  frame[y] = row_where(column => column < 3 and column != x)
  expected: Int? = match (x, y) {
    (1, 1) => 4
    (1, _) | (_, 1) => none
    else => 5
  }

  expect score_at(frame, Cup.parse(ring), 0, 0) == expected
  expect seal_holds(frame, Cup.parse(ring), 0, 0) == (expected is not none)
}

test "no round rim seals across a diagonal crack, but a drawn one with open corners does" {
  frame = List.filled_by(7, y => row_where(x => x < 7 and x != y + 1))
  expect scan(frame, Cup.round(7, rim_width: 1)) == []
  expect score_at(frame, Cup.round(7, rim_width: 1), 0, 0) is none
  expect scan(frame, Cup.round(7, rim_width: 2)) == []

  thin_ring = Cup.parse("""
    ..###..
    .#ooo#.
    #ooooo#
    #ooooo#
    #ooooo#
    .#ooo#.
    ..###..
    """)

  expect scan(frame, thin_ring) == [Grasp { x: 0, y: 0, score: 33 }]
}

test "a large, thin round cup isn't offered across the seam between two cartons" {
  frame = List.filled_by(30, y => row_where(x => x < 30 and x != y))
  expect scan(frame, Cup.round(24, rim_width: 1)) == []
}

test "a broken cell costs a thin round cup a point inside its rim, and the seal at its corner" {
  frame = List.filled_by(7, y => row_where(x => x < 10 and (x, y) != (3, 1)))
  expect scan(frame, Cup.round(7, rim_width: 1))
    == [Grasp { x: 3, y: 0, score: 37 }, Grasp { x: 0, y: 0, score: 36 }]
}

test "a rim can touch each edge of a flat frame, but can't cross it" {
  frame = List.filled(4, u128.max_value)
  x = each(
    Int.min_value(),
    -129,
    -128,
    -127,
    -64,
    -1,
    0,
    62,
    63,
    64,
    125,
    126,
    127,
    128,
    256,
    Int.max_value(),
  )
  y = each(Int.min_value(), -1, 0, 1, 2, 4, Int.max_value())
  expect seal_holds(frame, Cup.parse(ring), x, y) == (0 <= x <= 125 and 0 <= y <= 1)
}

test "the two ends of a row aren't neighbors, and nor are one row's end and the next row's start" {
  frame = parse_frame(("#" + ".".repeat(126) + "#\n").repeat(2))
  expect not seal_holds(frame, Cup.parse("##"), each(-1, 127), each(0, 1))
}

test "the parts of a cup that aren't rim may hang over an edge, where they score nothing" {
  expect score_at([u128.max_value], Cup.parse("oo\no#o"), -1, -1) == 2
  expect score_at([u128.max_value], Cup.parse("#o\noo"), 127, 0) == 1
}

test "the best point comes first, and ties go from top to bottom and then left to right" {
  frame = parse_frame("""
    .#...#..#.
    #.#.#.####
    .#...#..#.
    ###.......
    .#........
    """)

  expect scan(frame, Cup.parse(ring)) == [
    Grasp { x: 7, y: 0, score: 5 },
    Grasp { x: 0, y: 2, score: 5 },
    Grasp { x: 0, y: 0, score: 4 },
    Grasp { x: 4, y: 0, score: 4 },
  ]
}

test "a frame that's empty, too short or nowhere flat has no grasps" {
  expect scan([], Cup.parse(ring)) == []
  expect scan([u128.max_value; 2], Cup.parse(ring)) == []
  expect scan([u128.zero; 9], Cup.parse(ring)) == []
}

test "a cup as wide as the row fits in one place" {
  expect scan([u128.max_value], Cup.parse("#".repeat(128))) == [Grasp { x: 0, y: 0, score: 128 }]
  expect scan([u128.max_value.shr(1)], Cup.parse("#".repeat(128))) == []
}

test "a cup with a blank border is found at the furthest offsets in each direction" {
  ends = [U128 { high: 1 << 63, low: 1 }]
  expect scan(ends, Cup.parse("\n\n" + ".".repeat(127) + "#"))
    == [Grasp { x: -127, y: -2, score: 1 }, Grasp { x: 0, y: -2, score: 1 }]
  expect scan(ends, Cup.parse("#\n.\n."))
    == [Grasp { x: 0, y: 0, score: 1 }, Grasp { x: 127, y: 0, score: 1 }]
}

// The claims don't cover a function that edits something, as one that reads a stream would.
test "a row can be built by a function that keeps state" (row: U128) {
  var asked = List<Int>()
  built = row_where(column => {
    asked.push(column)
    row.shr(column).low & 1 == 1
  })

  expect built == row
  expect asked == List.filled_by(row_width, column => column)
}
