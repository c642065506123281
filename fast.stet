// The scan that skips. It rules out all of a row's offsets together, and only visits those that
// seal.
//
// A row's offsets are held as cells too. Cell p stands for the offset that puts the cup's column
// `anchor` on the frame's column p.

import u128 { U128 }
import ./cells { Column, is_set, row_width }
import ./cups { Cup }
import ./flaws { cells_are_flat_or_flawed, count_flaws }
import ./plain
import ./ranking { Grasp }
import ./rules { lies_flat }
import ./runs { Run, flat_offsets, make_up, runs_of }

pub fn find_seals(frame: [U128], cup: Cup) -> List<Grasp> {
  claim same as plain.find_seals

  rim = runs_of(cup.rim)
  best_score = cup.best_score()

  // A rim cell has to be inside the frame, so the 128 places for any one of them cover every seal.
  proof has_a_run(cup, rim)
  anchor = rim[0].column
  prove is_set(cup.rim[rim[0].row], anchor)
  prove every x: Int, y: Int {
    if lies_flat(frame, cup.rim, x, y) { 0 <= x + anchor < row_width }
  }

  var found = List<Grasp>()
  for y in 1 - cup.rim.size..frame.size {
    invariant found == plain.find_seals.after(y + cup.rim.size - 1).found

    // The plain scan has tried `tried` offsets of its row number `pass`, of the 255 from -127 on.
    spec pass = y + cup.rim.size - 1
    spec var tried = 0
    var sealed = sealed_offsets(frame, cup.rim, rim, anchor, y)
    if sealed != u128.zero {
      lost = count_flaws(frame, cup.mask, sealed, anchor, y)
      while sealed != u128.zero {
        invariant 0 <= tried <= 255 and found == plain.find_seals.after(pass, tried).found
        invariant every p in 0..row_width {
          is_set(sealed, p)
            == (p - anchor + 127 >= tried and lies_flat(frame, cup.rim, p - anchor, y))
        }

        decreases 255 - tried

        place = cells.first(sealed)

        // The plain scan finds nothing at the offsets that this skips.
        spec next = place - anchor + 127
        prove every n in tried..next { not lies_flat(frame, cup.rim, n - 127, y) } by {
          prove not is_set(sealed, n - 127 + anchor)
        }

        prove every n in tried..next + 1 { plain.find_seals.after(pass, n).found == found }
        proof cells_are_flat_or_flawed(frame, cup.mask, cup.mask.size, place - anchor, y)
        found.push(Grasp { x: place - anchor, y, score: best_score - lost[place] })
        sealed = cells.without_first(sealed)
        spec tried = next + 1
      }
    }

    // Nor does it find anything in the rest of the row.
    prove every n in tried..255 { not lies_flat(frame, cup.rim, n - 127, y) } by {
      prove not is_set(sealed, n - 127 + anchor)
    }

    prove every n in tried..256 { plain.find_seals.after(pass, n).found == found }
  }

  found
}

proof fn has_a_run(cup: Cup, rim: [Run]) {
  require make_up(rim, cup.rim)
  claim rim.size > 0

  row = cup.rim.find_where(rim_row => rim_row != u128.zero) else return
  prove is_set(cup.rim[row], cells.first(cup.rim[row]))
}

// Returns the offsets in row y at which all the rim's runs lie flat.
fn sealed_offsets(frame: [U128], shape: [U128], rim: [Run], anchor: Column, y: Int) -> U128 {
  proved require make_up(rim, shape)
  claim every place in 0..row_width {
    is_set(result, place) == lies_flat(frame, shape, place - anchor, y)
  } by {
    runs.shape_lies_flat_with_its_runs(frame, shape, rim, place - anchor, y)
  }

  var sealed = u128.max_value
  for done, run in rim {
    invariant every place in 0..row_width {
      is_set(sealed, place) == every i in 0..done { rim[i].lies_flat(frame, place - anchor, y) }
    }

    sealed = cells.both(sealed, flat_offsets(frame, run, anchor, y))
    if sealed == u128.zero { break }
  }

  sealed
}
