# Notes

## Open questions about the spec
- **Should a target be kept if it seals, but isn't safe?** The ticket for targets keeps one that
  "still seals" and scores as well as the other picks. Taken literally, that keeps one whose margin
  is below the tolerance, which breaks rule 8, or one that's closer than the spacing to a failed
  spot, which breaks rule 9. The ticket doesn't name those rules and none of its cases breaks them,
  so they win, and such a target is ignored. The cost is that the arm still swerves when a stray cell
  cuts the target's margin below the tolerance. On the ticket's noisy carton with a tolerance of 2,
  that's 1 pair of frames in 10.

## Rules that must always hold
1. The arm is never offered a point where a rim cell is on a cell that isn't flat.
2. A cup never wraps around an edge. Whatever is outside the frame counts as not flat.
3. Every point that would seal is offered, and only once.
4. The fast scan gives exactly the offsets, scores and order of testing each offset in turn.
5. A point's score depends only on the cells under its mask.
6. A better point is never ranked below a worse one.
7. At every size and rim width, no cell inside a round cup's rim touches a cell outside the cup, by a
   side or by a corner.
8. An arm that lands within the tolerance of a pick, in any direction, gets a seal.
9. No pick is closer than the spacing to another pick or to a failed spot.
10. The picks are exactly those that testing each offset in turn would give.
11. Without a target, the picks are chosen by their order and spacing alone. A target that's ignored
    changes nothing.
12. Giving a target never lowers the first pick's score.

## Other rules
- A cup keeps any blank rows and columns that it was given, so a grasp's `x` or `y` can be negative.
- Only the rim has to be inside the frame. Other cells of the mask may hang over an edge, where they
  score nothing.
- A cup from `Cup.new` or `Cup.parse` is exactly as its caller gave it, gaps and all. Its rim needn't
  be closed, and its inside needn't be enclosed.
- A cell that's given as both rim and inside is rim, and counts once in a score.
- In a drawing, the cells past the end of a line are blank, and a blank line is a row.
- A round cup has the cells whose centers are within its circle. A cell is inside the rim if its
  center is at least `rim_width` from the edge and all eight of its neighbors are cells of the cup.
  Every other cell is rim, and so is the whole cup if the rim reaches the middle.
- A count, tolerance or spacing that's out of range is refused even if there would be no picks. If
  several are, the error names the first of them, in that order.
