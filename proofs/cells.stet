// Why count_ones counts a row's cells, which is shown by taking its bits one at a time.

part of cells

spec fn low_bits(word: u64, n: Int) -> u64 {
  if n <= 0 { 0 } else if n >= 64 { word } else { word & ((u64(1) <<% n) -% 1) }
}

proof fn counts_one_more_bit(word: u64, n: Int) {
  require 0 <= n < 64
  claim low_bits(word, n + 1).count_ones() == low_bits(word, n).count_ones() + Int(has_bit(word, n))
}

proof fn counts_low_bits(word: u64, n: Int) {
  require 0 <= n <= 64
  claim low_bits(word, n).count_ones() == range_list(0, n).count(k => has_bit(word, k))

  if n > 0 {
    counts_low_bits(word, n - 1)
    counts_one_more_bit(word, n - 1)
  }
}

proof fn count_splits(row: U128, n: Int) {
  require 0 <= n <= 64
  claim range_list(0, 64 + n).count(column => is_set(row, column))
    == range_list(0, 64).count(k => has_bit(row.low, k))
      + range_list(0, n).count(k => has_bit(row.high, k))

  if n > 0 { count_splits(row, n - 1) }
}

pub proof fn counts_a_run(word: u64, start: Int, end: Int) {
  require 0 <= start <= end <= 64, every k in 0..64 { has_bit(word, k) == (start <= k < end) }
  claim word.count_ones() == end - start

  counts_low_bits(word, 64)
  prove every n in 0..=64 {
    range_list(0, n).count(k => has_bit(word, k)) == min(n, end) - min(n, start)
  }
}
