# Notes

## Rules that must always hold
1. The arm is never offered a point where a rim cell is on a cell that isn't flat. Whatever is
   outside the frame counts as not flat, so a cup never wraps around an edge.
2. The scan gives exactly the offsets, scores and order of testing each offset in turn. So every
   point that would seal is offered once, and a better one is never ranked below a worse one.
3. A point's score depends only on the cells under its mask.
4. At every size and rim width, no cell inside a round cup's rim touches a cell outside the cup, by a
   side or by a corner.
5. An arm that lands within the tolerance of a pick, in any direction, gets a seal. A target whose
   margin is below the tolerance is ignored.
6. No pick is closer than the spacing to another pick or to a failed spot. A target that's too close
   to a failed spot is ignored.
7. The picks are exactly those that testing each offset in turn would give. Unless a target is kept,
   they're chosen by their order and spacing alone.
8. Giving a target never lowers the first pick's score.

## Other rules
- A cup keeps any blank rows and columns that it was given, so a grasp's `x` or `y` can be negative.
- Only the rim has to be inside the frame. Other cells of the mask may hang over an edge, where they
  score nothing.
- A cell that's given as both rim and inside is rim, and counts once in a score.
- In a drawing, the cells past the end of a line are blank, and a blank line is a row.
- A line that's too wide and also has an unknown symbol is refused for the symbol. A cup is only
  refused for having no rim if it has no other fault.
- A round cup has the cells whose centers are within its circle. A cell is inside the rim if its
  center is at least `rim_width` from the edge and all eight of its neighbors are cells of the cup.
  Every other cell is rim, and so is the whole cup if the rim reaches the middle.
- A count, tolerance or spacing that's out of range is refused even if there would be no picks.
