// What follows from the rules for grasps.

part of rules

pub proof fn order_is_irrelevant(frame: [U128], cup: Cup, grasps: [Grasp], reordered: [Grasp]) {
  require is_permutation(reordered, grasps)
  claim if all_seal(frame, cup, grasps) { all_seal(frame, cup, reordered) }
  claim if has_every_seal(frame, cup, grasps) { has_every_seal(frame, cup, reordered) }
}

// The rules leave no choice of offsets, scores or order.
pub proof fn only_one_answer(frame: [U128], cup: Cup, a: [Grasp], b: [Grasp]) {
  require all_seal(frame, cup, a), has_every_seal(frame, cup, a), is_ranked(a)
  require all_seal(frame, cup, b), has_every_seal(frame, cup, b), is_ranked(b)
  claim a == b

  // Each has only seals, and has them all, so it has the other's grasps.
  prove every grasp in a { b.has(grasp) }
  prove every grasp in b { a.has(grasp) }  // The same goes the other way.

  // No two grasps tie, so their order is the same too.
  same_members_sorted(
    a,
    b,
    (first, second) => first.score > second.score
      or first.score == second.score and is_earlier(first, second),
  )
}
