# suction
A Stet package that finds where a suction cup would seal on a frame of flatness bits, and ranks
those grasp points. It can also choose a few that forgive the arm's error. Add it with
`stet add DIR robot/suction`, where DIR is this folder.

```stet
import robot/suction { Cup }

fn main() {
  // '#' is the rim, which must be flat. 'o' is inside it, and adds to the score.
  cup = Cup.parse(".#.\n#o#\n.#.")

  // '#' is a flat cell. A planner would make each row with row_where, or pass its own U128s.
  frame = suction.parse_frame(".#...#.\n#.#.###\n.#...#.")
  for grasp in suction.scan(frame, cup) {
    Console.print("column {grasp.x}, row {grasp.y}: {grasp.score} of {cup.best_score()}")
  }
}
```
```text
column 4, row 0: 5 of 5
column 0, row 0: 4 of 5
```

A **frame** is a list of `U128` rows, from the top down. Bit x of a row is set if the cell in column
x is flat and unbroken, so the lowest bit is the leftmost cell. A cup's **mask** is its rim and the
cells inside it. A grasp's `x` and `y` say where the top left corner of the cup's rows goes, and its
**score** is the number of flat cells under the mask.

| Call | What it does |
|-|-|
| `scan(frame, cup)` | Returns every grasp that seals, best first. Ties go from top to bottom, and then from left to right. |
| `choose_picks(frame, cup, count, tolerance, spacing, failed, target)` | Returns a few seals that are safe and well apart. See [Picks](#picks). |
| `seal_holds(frame, cup, x, y)` | Says whether every rim cell is on a flat cell. |
| `score_at(frame, cup, x, y)` | Returns the score there, or none if the seal wouldn't hold. |
| `Cup.new(rim, inside)` | Makes a cup from two lists of rows. It fails if their heights differ, or there's no rim. |
| `Cup.round(diameter, rim_width)` | Makes a round cup. Each size is a `Span`, from 1 to 128. |
| `Cup.parse(drawing)`, `parse_frame(drawing)` | Read a drawing, and fail on an unknown symbol or a line of over 128 cells. |
| `row_where(is_flat)` | Builds a row by asking about each column. |

A cup that you draw, or make with `Cup.new`, stays just as you gave it. So its rim can have a gap
where two cells only touch at a corner, and a diagonal crack can pass between them unnoticed.

Passing a number that isn't a `Span` panics, so test one that comes from outside with
`suction.Span.of(n)`.

A program that calls `scan` proves part of this package again, which adds about half a minute to its
first `stet prove` or `stet release`. One that calls `choose_picks` takes about a third longer.

To see a cup placed on a carton, run `stet build demo/main.stet -o tmp/demo && tmp/demo`.

## Picks
The scan's first grasp is usually at a parcel's corner, where it leaks if the arm lands one cell
off. `choose_picks` gives the planner a short list to try instead.

```stet
import robot/suction { Cup, Point }

fn main() -> u8 {
  cup = Cup.round(diameter: 16, rim_width: 2)
  carton = List.filled_by(96, y => suction.row_where(x => 30 <= x <= 89 and 20 <= y <= 69))

  (count, tolerance, spacing) = (5, 2, 16)
  failed = [Point { x: 36, y: 37 }]  // A lift with this cup has already failed here.
  target = Point { x: 60, y: 40 }  // The arm is on its way to the last frame's first pick.
  picks = suction.choose_picks(carton, cup, count, tolerance, spacing, failed, target) catch e {
    Log.line("can't use the planner's settings: {e}")
    return 1
  }

  for pick in picks {
    Console.print("column {pick.x}, row {pick.y}: score {pick.score}, margin {pick.margin}")
  }

  0
}
```
```text
column 60, row 40: score 208, margin 14
column 52, row 24: score 208, margin 4
column 68, row 24: score 208, margin 4
```

| Argument | Meaning | Range |
|-|-|-|
| `count` | The most picks that are wanted. | 0 or more |
| `tolerance` | How many cells off the arm may land. | 0 or more |
| `spacing` | The least distance from a pick to another, or to a failed spot. | 1 or more |
| `failed` | The offsets where a lift with this cup has failed. It can be left out. | Any, even far outside the frame |
| `target` | The offset that the arm is already heading for. It can be left out, or be `none`. See [The target](#the-target). | The same |

A number that's below its range makes the call fail with a `PickError`, which says which one it was.

The **distance** between two offsets is the larger of their differences in columns and in rows. A
seal's **margin** is the largest distance within which every offset seals too. Its **play** is the
most cells that the cup can slide both left and right, sealing at every step, plus the same for up
and down. That finds the middle of a long carton.

1. The seals whose margin is at least the tolerance are ordered by score, then by margin and then by
   play, largest first. Ties go from top to bottom, and then from left to right.
2. Each in turn is kept if it's at least the spacing from every failed spot, and from every pick
   that's been kept. One that's passed over blocks nothing.
3. That stops at `count` picks. If too few qualify, the list is short or empty, and the tolerance
   and the spacing are never relaxed to fill it.

A pick's `x`, `y` and `score` are the scan's. Failed spots change no score, margin or play.

### The target
A little camera noise changes the first pick on nearly every frame. To keep the arm from swerving,
pass the offset that it's heading for as the `target`. That's the first pick if all of these hold,
even if other seals have more margin or more play:
- It still seals, and its margin is at least the tolerance.
- It's at least the spacing from every failed spot.
- None of the picks that the call would give without it scores higher.

It's returned with its score and margin on this frame, and counts toward `count`. The other picks are
then chosen as above, with the target as a pick that's been kept.

Any other target is ignored. It blocks nothing and is never an error, so the list is just what it
would be without one. To tell whether the target was kept, compare it with the first pick.

## Speed
The scan tests the rim against 32 rows of offsets at once, and leaves them as soon as none is left.
It scores and ranks whole runs of neighboring seals, and then writes the grasps with vector stores.

These times are from one x86-64 core with AVX-512. A planner that scans 20,000 frames of 96 to 480
rows with three cups, and reads all 284 million grasps, takes 0.48 s and 4 MB. Nearly a third of that
time is its own reading, and with only AVX2 it takes 0.63 s. To measure your own, run
`stet build bench/planner.stet -o tmp/planner && tmp/planner`.

The table is for 128 rows and a cup of 24 cells across. It comes from bench/main.stet, which also
times some unusual frames and cups.

| Frame | Grasps | `scan` | `score_at` on each offset |
|-|-:|-:|-:|
| Clutter | 0 | 0.5 µs | 40 µs |
| Three parcels | 532 | 1.6 µs | 74 µs |
| A flat wall | 11,025 | 5.3 µs | 561 µs |
| A speckled wall | 6,997 | 16 µs | 485 µs |

A cup whose rim doesn't enclose its inside gains less, since each point with a broken cell under it
is then scored by itself.

test/scan_speed.stet fails unless `scan` is at least three times as fast as `score_at` on each
offset, with the planner's frames and cups. That notices a scan that stops skipping, but not a small
slowdown.

`choose_picks` scans, measures all the seals in a few passes, and then only orders the best of each
row. These times are from bench/picks.stet, with a cup of 16 cells across, on a machine that's about
half as fast as the one above.

| Frame | Picks | `choose_picks` |
|-|-|-:|
| The planner's frames, on average | 5 | 0.2 ms |
| Wholly flat, with 480 rows | 5 | 1.5 ms |
| The same | All 52,545 | 37 ms |

A target makes no measurable difference to the time.

A program's first few calls take up to three times as long. Besides the scan's list, a call needs
about 3 KB for each row of a frame that has any seal. test/picks_speed.stet fails if five picks from
the flat frame, with a target or without, take longer than `score_at` on each offset. So it too only
notices a large slowdown.

## What's proved
These hold for every frame and every cup. rules.stet and pick_rules.stet state the terms cell by
cell, and proved.stet states what must never happen to a planner.

Throughout, a seal only means that every rim cell is on a flat cell. A tear that's wholly inside the
rim just lowers the score, and a crack can pass through a gap in a rim that you made yourself.

**Scanning.** These are proved of the tuned code that `scan` runs.
- `scan` gives exactly the offsets, scores and order of testing each offset in turn (plain.stet).
- It offers every point where a seal holds, once each, and no others. So no rim cell is ever over an
  edge, or on a cell that isn't flat.
- With a cup from `Cup.round`, it never offers a point where a crack runs in under the cup from
  outside, straight or slanted.
- The highest score comes first, and ties go from top to bottom and then from left to right. Each
  score is the one that `score_at` gives.
- `seal_holds` is true exactly when every rim cell is on a flat cell inside the frame, so nothing
  wraps.
- Where a seal holds, `score_at` gives the number of flat cells under the mask, and no other cell can
  change it. Elsewhere it gives none.
- `scan`, `seal_holds` and `score_at` never panic, and `scan` always ends.

**Picking.** These are proved of the tuned code that `choose_picks` runs, for any numbers, failed
spots and target.
- The picks are exactly those of testing each offset in turn (plain_picks.stet). Apart from a target
  that's kept, each is the best seal that the tolerance and the spacing still allow. There are
  `count` of them, or fewer only if no such seal is left.
- A target that meets [the three conditions](#the-target) is the first pick, unless the count is 0.
  Any other target leaves the list just as it would be without one.
- A target never changes the first pick's score, or whether there is a first pick.
- An arm that lands within the tolerance of a pick, in any direction, gets a seal.
- No pick is closer than the spacing to another pick or to a failed spot.
- Each pick is one of the scan's points, with its score. The seal holds everywhere within its
  margin, and not everywhere within one cell more.
- The call fails just when a number is below its range, and the error names the first that is. It
  never panics, and always ends.

**Making frames and cups.** None of these calls can panic either, unless `row_where`'s argument
does, or `Cup.round` is passed a size that's out of range.
- `row_where` puts each column's answer in that column's bit. That's proved for a function that
  looks its answers up in any table. One that changes something as it goes is only tested.
- `parse_frame` and `Cup.parse` give a row for each line, and put each symbol in its own cell. They
  accept just the drawings whose lines fit and whose symbols are known, though a cup also needs a
  rim.
- `Cup.new` keeps the rim that it's given, and its mask is that rim and the inside.
- An error names a fault that the drawing or the cup really has. If it gives a row, that's the first
  one with a fault.
- `Cup.round` has just the cells and the rim that NOTES.md describes, at every size. No cell
  inside the rim touches one outside the cup, by a side or by a corner. Only a rim that's one cell
  wide has to be thickened for that.
- `best_score` is the number of cells in the mask.

**Where the proofs stop.** The range of `Cup.round`'s sizes is checked on every call, unless the
caller proves it. No other rule rests on a check at run time.
- They assume that memory doesn't run out, and say nothing about speed. They rely on Stet's own
  library, which splits a drawing into lines, for instance.
- They're about the source. The vector instructions that it's compiled to are only tested.
  test/vector_code.sh compares an optimized `scan` with the plain one, and a build without AVX-512
  with `score_at`. Only the versions that the testing machine chooses are run, so on x86-64 that
  leaves out arm64's and the one for processors without AVX2.
- A program under `must not panic` can't call `scan`, `choose_picks` or `Cup.round`, since some of
  their guards are only ruled out by this package's claims. It can put `claim never panics` on its
  own function instead, as slow/planner_claims.sh does. That script takes over a minute, so
  `stet test` leaves it out. Run it from this folder after changing a claim.
- The wording of the errors' messages is only tested.

The tests also compare `scan` and `choose_picks` with a separate model that uses no bit operations,
in case the rules themselves are misstated.

### How the scan's proof goes
Each stage has claims about what it does, and the lemmas that join them are in proofs/.

| Stage | What it's proved to do |
|-|-|
| stencil.stet | Keeps just the places where a shape lies flat. |
| queue.stet | Hands out those places in reading order, half a row at a time. |
| flaws.stet | Gives each seal the number of points by which it misses the best score. |
| patches.stet | Ranks the seals and writes out their grasps, without losing or repeating one. |
| fast.stet | Covers every row that can seal. Its answer keeps the rules, and only one answer can. |

### How the picks' proof goes
| Stage | What it's proved to do |
|-|-|
| clearance.stet | Measures how far each cell that's set is from one that isn't, in each way of sliding. |
| seal_map.stet | Has a cell for each seal, with its score, margin and play, and finds the best in a row. |
| fast_picks.stet | Always takes the best seal that's left. Its answer keeps the rules, and only one answer can. |
