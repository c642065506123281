# Speed
The paths and commands here start at the top of the package.

## The scan
The scan tests the rim against 32 rows of offsets at once, and leaves them as soon as none is left.
It scores and ranks whole runs of neighboring seals, and then writes the grasps with vector stores.

These times are from one x86-64 core with AVX-512. A planner that scans 20,000 frames of 96 to 480
rows with three cups, and reads all 284 million grasps, takes 0.48 s and 4 MB. Nearly a third of that
time is its own reading, and with only AVX2 it takes 0.63 s. To measure your own, run
`stet build bench/planner.stet -o tmp/planner && tmp/planner`.

The table is for 128 rows and a cup of 24 cells across. It comes from bench/main.stet, which also
times some unusual frames and cups.

| Frame | Grasps | `scan` | `score_at` on each offset |
|-|-:|-:|-:|
| Clutter | 0 | 0.5 µs | 40 µs |
| Three parcels | 532 | 1.6 µs | 74 µs |
| A flat wall | 11,025 | 5.3 µs | 561 µs |
| A speckled wall | 6,997 | 16 µs | 485 µs |

A cup whose rim doesn't enclose its inside gains less, since each point with a broken cell under it
is then scored by itself.

test/scan_speed.stet fails unless `scan` is at least three times as fast as `score_at` on each
offset, with the planner's frames and cups. That notices a scan that stops skipping, but not a small
slowdown.

## Picks
`choose_picks` scans, measures all the seals in a few passes, and then only orders the best of each
row. These times are from bench/picks.stet, with a cup of 16 cells across, on a machine that's about
half as fast as the one above.

| Frame | Picks | `choose_picks` |
|-|-|-:|
| The planner's frames, on average | 5 | 0.2 ms |
| Wholly flat, with 480 rows | 5 | 1.5 ms |
| The same | All 52,545 | 37 ms |

A target makes no measurable difference to the time.

A program's first few calls take up to three times as long. Besides the scan's list, a call needs
about 3 KB for each row of a frame that has any seal. test/picks_speed.stet fails if five picks from
the flat frame, with a target or without, take longer than `score_at` on each offset. So it too only
notices a large slowdown.
