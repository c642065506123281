test "runs are as long as they can be, up to a whole row" {
  expect runs_of([
    U128 { low: 0b1_0110 },
    u128.zero,
    U128 { high: 1 << 63 | 1, low: 1 << 63 },
    u128.max_value,
  ])
    == [
      Run { row: 0, column: 1, length: 2 },
      Run { row: 0, column: 4, length: 1 },
      Run { row: 2, column: 63, length: 2 },
      Run { row: 2, column: 127, length: 1 },
      Run { row: 3, column: 0, length: 128 },
    ]
}

expect run_across(U128 { low: 0b1_0110 }, 3) == Run { row: 3, column: 1, length: 4 }
expect run_across(U128 { high: 1 << 63, low: 1 }, 0) == Run { row: 0, column: 0, length: 128 }
