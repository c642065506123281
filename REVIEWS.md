# Reviews

## 2027-01-07, at e247453
**No bug was found.** This review looked where the one below didn't, and its two choices still stand.

### For the owner to decide
**With a target, the arm swerves less often, but still in 3 pairs of frames in 10.** That follows the
ticket and NOTES.md, and shows what the first choice below costs. The input was 10,000 frames of the
ticket's carton with one stray cell in 1,000, `Cup.round(16, 2)`, count 1 and spacing 16. Each frame's
target was the last pick. A move was 15 to 18 cells on average, where the ticket reports 11 without
a target.

| Tolerance | The pick moved | The target leaked | It scored less | Only its margin was too small |
|-:|-:|-:|-:|-:|
| 0 | 19% | 10% | 9% | 0% |
| 2 | 30% | 9% | 10% | 11% |
| 5 | 47% | 9% | 9% | 28% |

### What was tried
- **Answers.** An importer matched a new cell-by-cell model on 4,500 frames and cups, with 18,772
  calls for picks. Each frame was a slice of a longer list, often between flat rows that mustn't be
  read. The cups included grippers with several rings. Picks were fed back as failed spots and targets.
- **A processor without AVX2.** With AVX hidden from that program under gdb, the older versions of
  the vector code ran, and gave the same answers on all 4,500.
- **Other builds.** A release, `--min`, `--debug`, `--no-avx512`, WASI and JavaScript each gave the
  same answers on 1,500 of them. A release for arm64 builds, but there was nothing to run it on.
  `stet release --verify` needs a tool that wasn't installed.
- **Memory and time.** Memory didn't grow from 1,000 calls to 200,000, with refused ones among them.
  Picks from 100,000 rows took 3 KB a row, as README.md says. Five picks from the flat frame of 480
  rows took at most 2.3 ms, with cups of 1 to 128 cells across and spacings of 1 to 1,000.
- **Callers.** Importers were released that use `must only panic explicitly`, compute picks in a
  `const`, or call from `parallel.map`. One can't change a cup's rows, or build a cup with braces.
  A wrapper for Python gave the ticket's first case from four threads, with stacks down to 128 KB. It
  needs types of its own, since `Point` can't be exported.
- **Shipping.** `stet release --fresh`, `stet publish` and an importer's `stet prove deps` pass.
  Publishing warns that there's no LICENSE, and that some tests won't run for users, since they
  import /bench/scenes.

## 2027-01-07, at df7e217
**No bug was found.**

### For the owner to decide
Both of these are deliberate, and were seen in the committed package. They use the ticket's carton
(96 rows, flat in columns 30 to 89 of rows 20 to 69), `Cup.round(16, 2)` and a spacing of 16. A pick
is written (x, y, score, margin).

1. **The arm can still swerve from a target that seals and has the best score.** This is the open
   question in NOTES.md. Break column 69 of row 45, and the target (52, 37) still scores 208, with a
   margin of 1. With count 1 and tolerance 2, the pick is (41, 37, 208, 11), which is 11 cells away.
   On the whole carton, the failed spot (40, 37) likewise moves it to (56, 37, 208, 17). The ticket's
   words keep the target both times, but that would break the earlier rules on tolerance and spacing.
2. **A tear that lies wholly inside the rim only lowers the score.** Break columns 55 to 64 of row
   45, and (52, 37) is still a seal, scoring 198 of 208. That's what SPEC.md says, but a parcel that's
   torn right through could leak there. A planner can compare a score with `best_score()`.

The other gaps that README.md names are as it describes them. A drawn ring with open corners seals
across a diagonal crack, which an earlier ticket settled, and `Cup.round` panics on a size of 0.

### What was tried
- **Answers.** A program that imports the package was compared with a separate model in Python, on
  2,000 frames and cups, with 24,000 calls for picks. It was built optimized with AVX-512 and without,
  and for development. The cups were round, ragged, open, up to 128 cells wide and up to 600 rows tall.
  The frames had 0 to over 1,000 rows, and many were wholly flat, for ties. Counts, tolerances,
  spacings, failed spots and targets ran to the largest and smallest integers allowed. Every answer
  matched, and so did 875 round cups, which covered every diameter.
- **Time.** Flat, checkered, striped, slanted and noisy frames of 480 and 20,000 rows, with spacings
  from 1 to the largest integer, 100,000 failed spots, and a cup of 2,000 rows. The slowest call took
  6.5 s, for 2.5 million picks. A target made no difference that stood out from the noise.
- **Drawings.** Empty text, blank lines, CR LF, a lone CR, a byte order mark, spaces, an accented
  letter, lines of 128 and 129 cells, and 200,000 lines.
- **Callers.** Releases of several small importers, one cup shared by tasks, `row_where` with a function
  that keeps state, the demo and slow/planner_claims.sh. The tests in tests/ also pass as Wasm and as
  JavaScript. Nothing was run on arm64, or on a processor without AVX2.
