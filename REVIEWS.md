# Reviews

## 2027-01-07, at df7e217
**No bug was found.**

### For the owner to decide
Both of these are deliberate, and were seen in the committed package. They use the ticket's carton
(96 rows, flat in columns 30 to 89 of rows 20 to 69), `Cup.round(16, 2)` and a spacing of 16. A pick
is written (x, y, score, margin).

1. **The arm can still swerve from a target that seals and has the best score.** This is the open
   question in NOTES.md. Break column 69 of row 45, and the target (52, 37) still scores 208, with a
   margin of 1. With count 1 and tolerance 2, the pick is (41, 37, 208, 11), which is 11 cells away.
   On the whole carton, the failed spot (40, 37) likewise moves it to (56, 37, 208, 17). The ticket's
   words keep the target both times, but that would break the earlier rules on tolerance and spacing.
2. **A tear that lies wholly inside the rim only lowers the score.** Break columns 55 to 64 of row
   45, and (52, 37) is still a seal, scoring 198 of 208. That's what SPEC.md says, but a parcel that's
   torn right through could leak there. A planner can compare a score with `best_score()`.

The other gaps that README.md names are as it describes them. A drawn ring with open corners seals
across a diagonal crack, which an earlier ticket settled, and `Cup.round` panics on a size of 0.

### What was tried
- **Answers.** A program that imports the package was compared with a separate model in Python, on
  2,000 frames and cups, with 24,000 calls for picks. It was built optimized with AVX-512 and without,
  and for development. The cups were round, ragged, open, up to 128 cells wide and up to 600 rows tall.
  The frames had 0 to over 1,000 rows, and many were wholly flat, for ties. Counts, tolerances,
  spacings, failed spots and targets ran to the largest and smallest integers allowed. Every answer
  matched, and so did 875 round cups, which covered every diameter.
- **Time.** Flat, checkered, striped, slanted and noisy frames of 480 and 20,000 rows, with spacings
  from 1 to the largest integer, 100,000 failed spots, and a cup of 2,000 rows. The slowest call took
  6.5 s, for 2.5 million picks. A target made no difference that stood out from the noise.
- **Drawings.** Empty text, blank lines, CR LF, a lone CR, a byte order mark, spaces, an accented
  letter, lines of 128 and 129 cells, and 200,000 lines.
- **Callers.** Releases of several small importers, one cup shared by tasks, `row_where` with a function
  that keeps state, the demo and slow/planner_claims.sh. The tests in tests/ also pass as Wasm and as
  JavaScript. Nothing was run on arm64, or on a processor without AVX2.
