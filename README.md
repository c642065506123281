# suction
A Stet package that finds where a suction cup would seal on a frame of flatness bits, and ranks
those grasp points. Add it with `stet add DIR robot/suction`, where DIR is this folder.

```stet
import robot/suction { Cup }

fn main() {
  // '#' is the rim, which must be flat. 'o' is inside it, and adds to the score.
  cup = Cup.parse(".#.\n#o#\n.#.")

  // '#' is a flat cell. A planner would make each row with row_where, or pass its own U128s.
  frame = suction.parse_frame(".#...#.\n#.#.###\n.#...#.")
  for grasp in suction.scan(frame, cup) {
    Console.print("column {grasp.x}, row {grasp.y}: {grasp.score} of {cup.best_score()}")
  }
}
```
```text
column 4, row 0: 5 of 5
column 0, row 0: 4 of 5
```

A **frame** is a list of `U128` rows, from the top down. Bit x of a row is set if the cell in column
x is flat and unbroken, so the lowest bit is the leftmost cell. A cup's **mask** is its rim and the
cells inside it. A grasp's `x` and `y` say where the top left corner of the cup's rows goes, and its
**score** is the number of flat cells under the mask.

| Call | What it does |
|-|-|
| `scan(frame, cup)` | Returns every grasp that seals, best first. Ties go from top to bottom, and then from left to right. |
| `seal_holds(frame, cup, x, y)` | Says whether every rim cell is on a flat cell. |
| `score_at(frame, cup, x, y)` | Returns the score there, or none if the seal wouldn't hold. |
| `Cup.new(rim, inside)` | Makes a cup from two lists of rows. It fails if their heights differ, or there's no rim. |
| `Cup.round(diameter, rim_width)` | Makes a round cup. Each size is a `Span`, from 1 to 128. |
| `Cup.parse(drawing)`, `parse_frame(drawing)` | Read a drawing, and fail on an unknown symbol or a line of over 128 cells. |
| `row_where(is_flat)` | Builds a row by asking about each column. |

A cup that you draw, or make with `Cup.new`, stays just as you gave it. So its rim can have a gap
where two cells only touch at a corner, and a diagonal crack can pass between them unnoticed.

Passing a number that isn't a `Span` panics, so test one that comes from outside with
`suction.Span.of(n)`.

A program that calls `scan` proves part of this package again, which adds about half a minute to its
first `stet prove` or `stet release`.

To see a cup placed on a carton, run `stet build demo/main.stet -o tmp/demo && tmp/demo`.

## Speed
The scan tests the rim against 32 rows of offsets at once, and leaves them as soon as none is left.
It scores and ranks whole runs of neighboring seals, and then writes the grasps with vector stores.

These times are from one x86-64 core with AVX-512. A planner that scans 20,000 frames of 96 to 480
rows with three cups, and reads all 284 million grasps, takes 0.48 s and 4 MB. Nearly a third of that
time is its own reading, and with only AVX2 it takes 0.63 s. To measure your own, run
`stet build bench/planner.stet -o tmp/planner && tmp/planner`.

The table is for 128 rows and a cup of 24 cells across. It comes from bench/main.stet, which also
times some unusual frames and cups.

| Frame | Grasps | `scan` | `score_at` on each offset |
|-|-:|-:|-:|
| Clutter | 0 | 0.5 µs | 40 µs |
| Three parcels | 532 | 1.6 µs | 74 µs |
| A flat wall | 11,025 | 5.3 µs | 561 µs |
| A speckled wall | 6,997 | 16 µs | 485 µs |

A cup whose rim doesn't enclose its inside gains less, since each point with a broken cell under it
is then scored by itself.

test/scan_speed.stet fails unless `scan` is at least three times as fast as `score_at` on each
offset, with the planner's frames and cups. That notices a scan that stops skipping, but not a small
slowdown.

## What's proved
These hold for every frame and every cup. rules.stet states the terms cell by cell, and proved.stet
states what must never happen to a planner.

**Scanning.** These are proved of the tuned code that `scan` runs.
- `scan` gives exactly the offsets, scores and order of testing each offset in turn (plain.stet).
- It offers every point where a seal holds, once each, and no others. So no rim cell is ever over an
  edge, or on a cell that isn't flat.
- It never offers a round cup where a crack runs in under the cup from outside, straight or slanted.
- Its points are in the order above, so the first is the best. Their scores are `score_at`'s.
- `seal_holds` is true exactly when every rim cell is on a flat cell inside the frame, so nothing
  wraps.
- `score_at` gives the number of flat cells under the mask, and no other cell can change it.
- `scan`, `seal_holds` and `score_at` never panic, and `scan` always ends.

**Making frames and cups.** None of these calls can panic either, unless `row_where`'s argument
does, or `Cup.round` is passed a size that's out of range.
- `row_where` puts each column's answer in that column's bit. That's proved for a function that
  looks its answers up in a table, whatever the table holds.
- `parse_frame` and `Cup.parse` give a row for each line, and put each symbol in its own cell. They
  accept just the drawings whose lines fit and whose symbols are known, though a cup also needs a
  rim.
- `Cup.new` keeps the rim that it's given, and its mask is that rim and the inside.
- An error names a fault that the drawing or the cup really has. If it gives a row, that's the first
  one with a fault.
- `Cup.round` has just the cells and the rim that NOTES.md describes, at every size. No cell
  inside the rim touches one outside the cup, by a side or by a corner. Only a rim that's one cell
  wide has to be thickened for that.
- `best_score` is the number of cells in the mask.

**Where the proofs stop.** The range of `Cup.round`'s sizes is checked on every call, unless the
caller proves it. No other rule rests on a check at run time.
- They assume that memory doesn't run out, and say nothing about speed. They rely on Stet's own
  library, which splits a drawing into lines, for instance.
- They're about the source. The vector instructions that it's compiled to are only tested.
  test/vector_code.sh compares an optimized `scan` with the plain one, and a build without AVX-512
  with `score_at`. Only the versions that the testing machine chooses are run, so on x86-64 that
  leaves out arm64's and the one for processors without AVX2.
- A program under `must not panic` can't call `scan` or `Cup.round`, since some of their guards are
  only ruled out by this package's claims. It can put `claim never panics` on its own function
  instead, as slow/planner_claims.sh does. That script takes over a minute, so `stet test` leaves
  it out. Run it from this folder after changing a claim.
- `row_where` with a function that changes something as it goes is only tested.
- The wording of the errors' messages is only tested.

The tests also compare `scan` with a separate model that uses no bit operations, in case the rules
themselves are misstated.

### How the scan's proof goes
Each stage has claims about what it does, and the lemmas that join them are in proofs/.

| Stage | What it's proved to do |
|-|-|
| stencil.stet | Keeps just the places where a shape lies flat. |
| queue.stet | Hands out those places in reading order, half a row at a time. |
| flaws.stet | Gives each seal the number of points by which it misses the best score. |
| patches.stet | Ranks the seals and writes out their grasps, without losing or repeating one. |
| fast.stet | Covers every row that can seal. Its answer keeps the rules, and only one answer can. |
