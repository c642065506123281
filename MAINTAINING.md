# Working on this package
README.md says what the package does and what's proved of it, and NOTES.md has the rules that a change
must keep. bench/README.md has the times to compare a change with.

## Where things are
| Files | What they have |
|-|-|
| suction.stet | All that a planner can import. |
| cups.stet, ranking.stet, picks.stet | The types that a planner passes and gets back. |
| cells.stet, circles.stet, drawing.stet | Rows of cells, and ways to make them. |
| rules.stet, pick_rules.stet | What a right answer is, stated cell by cell. |
| plain.stet, plain_picks.stet | The plain versions, which test one offset at a time. |
| proved.stet | What must never happen to a planner, in a planner's terms. |
| bench/scenes.stet | The frames that the tests and the benchmarks share. |

The rules, the plain versions, proved.stet and tests/model.tests can look like copies of the code that
they check. Keep them separate, or one slip would change both sides.

The fast scan and the fast picks are each proved to keep the rules. So are the plain versions, and
only one answer can, which is why they agree.

| Stage of the scan | What it does |
|-|-|
| halves.stet | Copies a band of the frame into a form that suits vectors. |
| stencil.stet | Keeps just the places where a shape lies flat. |
| queue.stet | Hands out those places in reading order, half a row at a time. |
| flaws.stet | Gives each seal the number of points by which it misses the best score. |
| patches.stet | Ranks the seals and writes out their grasps, without losing or repeating one. |
| fast.stet | Runs those over every row that can seal. search.stet has the terms that they share. |

| Stage of the picks | What it does |
|-|-|
| clearance.stet | Measures how far each cell that's set is from one that isn't, in each way of sliding. |
| seal_map.stet | Has a cell for each seal, with its score, margin and play, and finds the best in a row. |
| selection.stet | Keeps track of the seals that can still be picked, and finds the best of them. |
| fast_picks.stet | Takes the target or the best seal, until it has enough. |

## What goes in proofs/
A module says what holds, and its part in proofs/ says why.
- A spec function stays in the module if a type's claim, or a function's claim or `proved require`,
  uses it, directly or through another. `stet publish` complains if a type's claim or a
  `proved require` uses one from proofs/.
- Every lemma goes in proofs/, along with the spec functions that only lemmas, proof steps and
  invariants use. The claims in proved.stet are promises and not lemmas, so they stay there.
- `stet prove` writes proofs/found/, which should be committed.

## Checking a change
Run `stet prove --thorough`, and then `stet test --thorough --scripts`. The scripts in test/ release
and run README.md's examples, run the vector code, try very tall frames and time the two main calls.

After changing a claim, also run `sh slow/planner_claims.sh`. It releases a planner that relies on the
package's claims, and can take over a minute, so `stet test` leaves it out.

A .tests file is published with the package, so it has to import by a relative path, as in
`import ./bench/scenes`.
