# suction
A Stet package that finds where a suction cup would seal on a frame of flatness bits, and ranks
those grasp points. Add it with `stet add DIR robot/suction`, where DIR is this folder.

```stet
import robot/suction { Cup }

fn main() {
  // '#' is the rim, which must be flat. 'o' is inside it, and adds to the score.
  cup = Cup.parse(".#.\n#o#\n.#.")

  // '#' is a flat cell. A planner would make each row with row_where, or pass its own U128s.
  frame = suction.parse_frame(".#...#.\n#.#.###\n.#...#.")
  for grasp in suction.scan(frame, cup) {
    Console.print("column {grasp.x}, row {grasp.y}: {grasp.score} of {cup.best_score()}")
  }
}
```
```text
column 4, row 0: 5 of 5
column 0, row 0: 4 of 5
```

A **frame** is a list of `U128` rows, from the top down. Bit x of a row is set if the cell in column
x is flat and unbroken, so the lowest bit is the leftmost cell. A cup's **mask** is its rim and the
cells inside it. A grasp's `x` and `y` say where the top left corner of the cup's rows goes, and its
**score** is the number of flat cells under the mask.

| Call | What it does |
|-|-|
| `scan(frame, cup)` | Returns every grasp that seals, best first. Ties go from top to bottom, and then from left to right. |
| `seal_holds(frame, cup, x, y)` | Says whether every rim cell is on a flat cell. |
| `score_at(frame, cup, x, y)` | Returns the score there, or none if the seal wouldn't hold. |
| `Cup.new(rim, inside)` | Makes a cup from two lists of rows. It fails if their heights differ, or there's no rim. |
| `Cup.round(diameter, rim_width)` | Makes a round cup. A rim that's one cell wide can miss a diagonal crack. |
| `Cup.parse(drawing)`, `parse_frame(drawing)` | Read a drawing, and fail on an unknown symbol or a line of over 128 cells. |
| `row_where(is_flat)` | Builds a row by asking about each column. |

To see a cup placed on a carton, run `stet build demo/main.stet -o tmp/demo && tmp/demo`.

## Speed
The scan tests the rim against 32 rows of offsets at once, and leaves them as soon as none is left.
It scores and ranks whole runs of neighboring seals, and then writes the grasps with vector stores.

These times are from one x86-64 core with AVX-512. A planner that scans 20,000 frames of 96 to 480
rows with three cups, and reads all 286 million grasps, takes 0.48 s and 4 MB. Nearly a third of that
time is its own reading, and with only AVX2 it takes 0.63 s. To measure your own, run
`stet build bench/planner.stet -o tmp/planner && tmp/planner`.

The table is for 128 rows and a cup of 24 cells across. It comes from bench/main.stet, which also
times some unusual frames and cups.

| Frame | Grasps | `scan` | `score_at` on each offset |
|-|-:|-:|-:|
| Clutter | 0 | 0.5 µs | 40 µs |
| Three parcels | 532 | 1.6 µs | 74 µs |
| A flat wall | 11,025 | 5.3 µs | 561 µs |
| A speckled wall | 6,997 | 16 µs | 485 µs |

A cup whose rim doesn't enclose its inside gains less, since each point with a broken cell under it
is then scored by itself.

## What's proved
These hold for every frame and every cup. rules.stet states the terms cell by cell.
- `seal_holds` is true exactly when every rim cell is on a flat cell inside the frame, so nothing
  wraps.
- `score_at` gives the number of flat cells under the mask, and no other cell can change it.
- Testing each offset in turn (plain.stet) finds every offset where a seal holds, once each, and no
  others, with those scores and in the order above.
- `Cup.new` keeps the rim that it's given, and its mask is that rim and the inside.
- `seal_holds` and `score_at` never panic, at any offset, and `scan` always ends.

**That `scan` gives the same offsets, scores and order is only tested.** The tests compare it with
plain.stet on a planner's frames and on generated frames and cups, and with a separate model that
uses no bit operations. Reading drawings, `row_where` and the shapes of round cups are only tested too.
