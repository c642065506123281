# suction
A warehouse picking arm grips parcels with a suction cup, which only holds if its whole rim lies on a
flat, unbroken surface. This Stet package tells the arm's grasp planner where that is.

The planner reads a depth image from the arm's camera, and turns each of its rows into 128 cells that
are either flat or not. Given those rows and the shape of the cup, `scan` finds every point where the
cup would seal, and ranks them. `choose_picks` returns just a few, which still seal if the arm lands a
little off.

## Finding where a cup seals
Make a program and add the package to it, with the path of this folder in place of DIR.

```sh
stet new planner tool empty
cd planner
stet add DIR robot/suction
```

Put this in src/main.stet, and `stet run` prints the lines that follow it.

```stet
import robot/suction { Cup }

fn main() {
  // '#' is the rim, which must be flat. 'o' is inside it, and adds to the score.
  cup = Cup.parse(".#.\n#o#\n.#.")

  // '#' is a flat cell. A planner would make each row with row_where, or pass its own U128s.
  frame = suction.parse_frame(".#...#.\n#.#.###\n.#...#.")
  for grasp in suction.scan(frame, cup) {
    Console.print("column {grasp.x}, row {grasp.y}: {grasp.score} of {cup.best_score()}")
  }
}
```
```text
column 4, row 0: 5 of 5
column 0, row 0: 4 of 5
```

The cup seals at two points. The one at column 0 scores less, since the cell in its middle isn't flat.

- A **frame** is one image, as a list of `U128` rows from the top down. Bit x of a row is set if the
  cell in column x is flat, so the lowest bit is the leftmost cell. Nothing outside the frame is flat.
- A cup's **mask** is its rim and the cells inside it.
- An **offset** is a column `x` and a row `y`, counted from 0. It says where the top left corner of
  the cup's rows goes, and not where its center does.
- A **grasp** is an offset where the cup seals. Its **score** is the number of flat cells under the
  mask.

| Call | What it does |
|-|-|
| `scan(frame, cup)` | Returns every grasp, best first. Ties go from top to bottom, and then from left to right. |
| `choose_picks(frame, cup, count, tolerance, spacing, failed, target)` | Returns a few seals that are safe and well apart. See [Choosing picks](#choosing-picks). |
| `seal_holds(frame, cup, x, y)` | Says whether every rim cell is on a flat cell. |
| `score_at(frame, cup, x, y)` | Returns the score there, or none if the seal wouldn't hold. |
| `row_where(is_flat)` | Builds a row by asking about each column, which is how a depth image becomes a frame. |
| `Cup.round(diameter, rim_width)` | Makes a round cup. Each size is a `Span`, from 1 to 128. |
| `Cup.new(rim, inside)` | Makes a cup from two lists of rows. It fails if their heights differ, or there's no rim. |
| `Cup.parse(drawing)`, `parse_frame(drawing)` | Read a drawing, and fail on an unknown symbol or a line of over 128 cells. |

There are three things to watch for.
- A seal only means that every rim cell is on a flat cell. A tear that's wholly inside the rim just
  lowers the score, which you can compare with `cup.best_score()`.
- A cup that you draw, or make with `Cup.new`, stays just as you gave it. Its rim needn't be closed,
  or enclose its inside. Where two rim cells only touch at a corner, a diagonal crack can pass between
  them unnoticed.
- `Cup.round` panics on a number that isn't a `Span`, so test one that comes from outside with
  `suction.Span.of(n)`.

To see a cup placed on a carton, run `stet run demo/main.stet` in this folder.

## Choosing picks
The scan's first grasp is usually at a parcel's corner, where it leaks if the arm lands one cell
off. `choose_picks` gives the planner a short list of safer points to try, which are called **picks**.

```stet
import robot/suction { Cup, Point }

fn main() -> u8 {
  cup = Cup.round(diameter: 16, rim_width: 2)
  carton = List.filled_by(96, y => suction.row_where(x => 30 <= x <= 89 and 20 <= y <= 69))

  (count, tolerance, spacing) = (5, 2, 16)
  failed = [Point { x: 36, y: 37 }]  // A lift with this cup has already failed here.
  target = Point { x: 60, y: 40 }  // The arm is on its way to the last frame's first pick.
  picks = suction.choose_picks(carton, cup, count, tolerance, spacing, failed, target) catch e {
    Log.line("can't use the planner's settings: {e}")
    return 1
  }

  for pick in picks {
    Console.print("column {pick.x}, row {pick.y}: score {pick.score}, margin {pick.margin}")
  }

  0
}
```
```text
column 60, row 40: score 208, margin 14
column 52, row 24: score 208, margin 4
column 68, row 24: score 208, margin 4
```

| Argument | Meaning | Range |
|-|-|-|
| `count` | The most picks that are wanted. | 0 or more |
| `tolerance` | How many cells off the arm may land. | 0 or more |
| `spacing` | The least distance from a pick to another, or to a failed spot. | 1 or more |
| `failed` | The failed spots, which are the offsets where a lift with this cup has failed. It can be left out. | Any, even far outside the frame |
| `target` | The offset that the arm is already heading for. It can be left out, or be `none`. | The same |

A number that's below its range makes the call fail with a `PickError`, which says which one it was.

### How picks are chosen
The choice uses three measures.
- The **distance** between two offsets is the larger of their differences in columns and in rows.
- A seal's **margin** is the largest distance within which every offset seals too.
- A seal's **play** is the most cells that the cup can slide both left and right, sealing at every
  step, plus the same for up and down. It's largest in the middle of a long carton.

It then takes three steps.
1. The seals whose margin is at least the tolerance are ordered by score, then by margin and then by
   play, largest first. Ties go from top to bottom, and then from left to right.
2. Each in turn is kept if it's at least the spacing from every failed spot, and from every pick
   that's been kept. One that's passed over blocks nothing.
3. That stops at `count` picks. If too few qualify, the list is short or empty, and the tolerance
   and the spacing are never relaxed to fill it.

A pick's `x`, `y` and `score` are the scan's. Failed spots change no score, margin or play.

### The target
A little camera noise changes the first pick on nearly every frame, which makes the arm swerve. To
steady it, pass the offset that it's heading for as the `target`. That's the first pick if all of
these hold, even if other seals have more margin or more play:
- It still seals, and its margin is at least the tolerance.
- It's at least the spacing from every failed spot.
- None of the picks that the call would give without it scores higher.

It's returned with its score and margin on this frame, and counts toward `count`. The other picks are
then chosen as above, with the target as a pick that's been kept.

Any other target is ignored. It blocks nothing and is never an error, so the list is just what it
would be without one. To tell whether the target was kept, compare it with the first pick.

**A target makes the arm swerve less often, but doesn't stop it.** One stray cell can break the
target's seal, lower its score or cut its margin. A larger tolerance drops more targets, since it asks
for more margin. In a trial with the example's carton and cup, one stray cell in 1,000 and no failed
spots, the first pick still moved on 19% of frames at a tolerance of 0, on 30% at 2 and on 47% at 5.

## How fast it is
On one x86-64 core with AVX-512, a scan of 128 rows with a round cup of 24 cells across takes from
0.5 to 16 µs, depending on the scene. Choosing five picks takes about 0.2 ms on a typical frame, and
1.5 ms on a wholly flat one of 480 rows. A target makes no measurable difference to that.
[bench/README.md](bench/README.md) has the details, and says how to measure your own machine.

A program that calls `scan` or `choose_picks` proves part of this package again. That can add about
half a minute to its first `stet prove` or `stet release`.

## What's proved
Stet's prover has checked that the following hold for every frame and every cup. They're proved of
the fast code that your program runs.

### Scanning
- `scan` gives exactly the offsets, scores and order of testing each offset in turn.
- It offers every point where a seal holds, once each, and no others. So no rim cell is ever over an
  edge, or on a cell that isn't flat.
- With a cup from `Cup.round`, it never offers a point where a crack runs in under the cup from
  outside, straight or slanted.
- The highest score comes first, and ties go from top to bottom and then from left to right. Each
  score is the one that `score_at` gives.
- `seal_holds` is true exactly when every rim cell is on a flat cell inside the frame, so a cup never
  wraps around an edge.
- Where a seal holds, `score_at` gives the number of flat cells under the mask, and no other cell can
  change it. Elsewhere it gives none.
- `scan`, `seal_holds` and `score_at` never panic, and `scan` always ends.

### Picking
These also hold for any numbers, failed spots and target.
- An arm that lands within the tolerance of a pick, in any direction, gets a seal.
- No pick is closer than the spacing to another pick or to a failed spot.
- The picks are exactly those of testing each offset in turn. Apart from a target that's kept, each
  is the best seal that the tolerance and the spacing still allow.
- There are `count` picks, or fewer only if no such seal is left.
- Each pick is one of the scan's points, with its score. The seal holds everywhere within its
  margin, and not everywhere within one cell more.
- A target that meets [the three conditions](#the-target) is the first pick, unless the count is 0.
  Any other target leaves the list just as it would be without one.
- A target never changes the first pick's score, or whether there is a first pick.
- The call fails just when a number is below its range, and the error names the first that is. It
  never panics, and always ends.

### Making frames and cups
- `row_where` puts each column's answer in that column's bit, if your function just looks its answers
  up in a table.
- `parse_frame` and `Cup.parse` give a row for each line, and put each symbol in its own cell. They
  accept just the drawings whose lines fit and whose symbols are known, though a cup also needs a
  rim.
- An error names a fault that the drawing or the cup really has. If it gives a row, that's the first
  one with a fault.
- `Cup.new` keeps the rim that it's given, and its mask is that rim and the inside.
- `Cup.round` has just the cells and the rim that [NOTES.md](NOTES.md) describes, at every size. No
  cell inside the rim touches one outside the cup, by a side or by a corner. Only a rim that's one
  cell wide has to be thickened for that.
- `best_score` is the number of cells in the mask.
- None of these calls can panic, unless the function that you give `row_where` does, or `Cup.round` is
  passed a size that's out of range.

### What the proofs assume
The proofs assume that memory doesn't run out, and they rely on Stet's own library. The range of
`Cup.round`'s sizes is checked on every call, unless the caller proves it. No other rule rests on a
check at run time.

To rely on these proofs in your own, put `claim never panics` or another claim on your function. A
program under `must not panic` can't call `scan`, `choose_picks` or `Cup.round`, since some of their
run-time checks are only ruled out by this package's claims.

## What's only tested
- The proofs can't show that the rules themselves are stated rightly. So tests compare `scan` and
  `choose_picks` with a separate, simple model, and with cases that were worked out by hand.
- The proofs are about the source, and the vector instructions that it's compiled to are only tested.
  On x86-64 the tests run the code for AVX2, and for AVX-512 if the machine has it. They don't run the
  code for arm64, or for processors without AVX2.
- Speed is only tested, and those tests only notice a large slowdown.
- `row_where` is only tested with a function that changes something as it goes.
- The wording of the errors' messages is only tested.

To work on the package itself, see [MAINTAINING.md](MAINTAINING.md).
