# Notes

## Open questions about the spec
- **Should a thin round cup notice a diagonal crack?** With a `rim_width` of 1, some rim cells only
  touch at a corner, and a crack that's one cell wide can pass between them. So `Cup.round(7, 1)` is
  offered, at 33 of 37, on a parcel that's cracked right across the cup. That keeps SPEC.md's rule,
  since every rim cell is flat, but a real cup might leak there. A width of 2 has no such gap.
  `Cup.round` could instead fill in those corners, and a thin cup would then have fewer grasps.
- **What is a score?** SPEC.md only says that it depends on the cells under the mask. If the mask
  were the rim alone, every point that seals would score the same. So a cup's mask is its rim and
  the cells that the caller marks as inside it, and a score is the number of flat cells under both.
- **Which of two equal scores comes first?** The upper one, and then the one further left. On an
  evenly flat parcel that puts a corner first. A score can't favor the middle, since it would then
  depend on cells outside the mask.

## Rules that must always hold
1. The arm is never offered a point where a rim cell is on a cell that isn't flat.
2. A cup never wraps around an edge. Whatever is outside the frame counts as not flat.
3. Every point that would seal is offered, and only once.
4. The fast scan gives exactly the offsets, scores and order of testing each offset in turn.
5. A point's score depends only on the cells under its mask.
6. A better point is never ranked below a worse one.

## Other rules
- A cup keeps any blank rows and columns that it was given, so a grasp's `x` or `y` can be negative.
- Only the rim has to be inside the frame. Other cells of the mask may hang over an edge, where they
  score nothing.
- A cup's rim needn't be closed, and its inside needn't be enclosed. The shape is the caller's choice.
- A cell that's given as both rim and inside is rim, and counts once in a score.
- In a drawing, the cells past the end of a line are blank, and a blank line is a row.
- A round cup has the cells whose centers are within its circle. Those at least `rim_width` from the
  edge are its inside, unless the rim reaches the middle, and then it's all rim.
