// Holds rows with their two halves in separate lists, so that a vector can have a row in each lane.

import u128 { U128 }
import ./rules { row_or_blank }

// Only proofs can read where the rows came from, which is `source`, from its row `top` on.
pub type Halves {
  pub readonly low: List<u64>,
  pub readonly high: List<u64>,
  pub readonly source: ProofOnly<List<U128>>,
  pub readonly top: ProofOnly<Int>,
} where low.size == high.size
  claim every i in 0..@low.size {
    @low[i] == row_or_blank(@source, @top + i).low
      and @high[i] == row_or_blank(@source, @top + i).high
  }

// Copies `height` rows, from row `top` on. Those that aren't in `rows` have no cells set.
pub simd fn Halves.of(rows: [U128], top: Int, height: Size) -> Halves {
  claim result.low.size == height
  claim result.source == rows and result.top == top

  var low = List.filled(height, u64(0)), high = List.filled(height, u64(0))
  if -height < top < rows.size {
    (start, end) = (max(top, 0), min(top + height, rows.size))
    edit low_part = low[start - top..end - top]
    edit high_part = high[start - top..end - top]
    for i, row in rows[start..end] {
      low_part[i] = row.low
      high_part[i] = row.high
    }
  }

  Halves { low, high, source: proof_only(rows), top: proof_only(top) }
}
