// Hands out a block's places as patches, in reading order.

import masks
import ./cells { row_width }
import ./patches { FrameRow, Patch, band_height }
import ./search { PlaceIndex, place_of, y_of }
import ./stencil { Block, block_height }

// The row of a band that a block begins at.
pub type Top = Int where 0 <= it <= band_height - block_height

// There's a word for each half of a row, and `pending` has a bit for each that's still to be taken.
// One with no places never is.
pub type Queue {
  words: [u64; 2 * block_height],
  pending: u64,
  pub readonly band_y: FrameRow,
  pub readonly top: Top,
}

pub spec fn Queue.origin(self) -> Int { row_width * (@band_y + @top) }

// The first index of the next patch, or else the end of the block.
pub spec fn Queue.position(self) -> Int {
  opaque

  claim @origin() <= result <= @origin() + row_width * block_height
  claim @is_empty() == (result == @origin() + row_width * block_height)

  @origin() + 64 * masks.first_set_bit(@pending)
}

pub spec fn Queue.has(self, index: Int) -> Bool {
  opaque

  claim if result { @position() <= index < @origin() + row_width * block_height }

  half = (index - @origin()).floor_div(64)
  has_bit(@pending, half) and has_bit(@words[half], index - @origin() - 64 * half)
}

pub inline fn Queue.of(block: Block, band_y: FrameRow, top: Top) -> Queue {
  claim result.band_y == band_y and result.top == top
  claim every index: PlaceIndex {
    result.has(index) == block.has(place_of(index), y_of(index) - band_y - top)
  }

  var words = [u64(0); 2 * block_height]
  for k in 0..block_height {
    invariant every row in 0..k {
      words[2 * row] == block.low[row] and words[2 * row + 1] == block.high[row]
    }

    words[2 * k] = block.low[k]
    words[2 * k + 1] = block.high[k]
  }

  Queue { words, pending: masks.bitmask_x64(half => words[half] != 0), band_y, top }
}

pub inline fn Queue.is_empty(self) -> Bool { @pending == 0 }

// Takes the next half of a row that has any places, as a patch with no flaws.
pub inline fn Queue.take_first(edit self) -> Patch {
  require not @is_empty()
  claim @band_y == old @band_y and @top == old @top and @position() > (old self).position()
  claim result.origin() == (old self).position() and result.band_y == @band_y and result.flaws == 0
  claim every index: PlaceIndex {
    result.has(index) == ((old self).has(index) and index < @position())
  }

  claim every index: PlaceIndex {
    @has(index) == ((old self).has(index) and index >= @position())
  }

  half = masks.first_set_bit(@pending)
  @pending = masks.clear_first_set_bit(@pending)
  Patch.new(@words[half], @band_y, @top, half)
}
