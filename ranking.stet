// Grasp points, and the order that they're offered in.

// A place where a seal holds. The top left corner of the cup's rows is at column x of row y.
pub data Grasp { x: Int, y: Int, score: Int }

// Whether `a` is above `b`, or to its left in the same row.
pub spec fn is_earlier(a: Grasp, b: Grasp) -> Bool { a.y < b.y or a.y == b.y and a.x < b.x }

pub spec fn is_in_reading_order(grasps: [Grasp]) -> Bool {
  every j in 0..grasps.size {
    every i in 0..j { is_earlier(grasps[i], grasps[j]) }
  }
}

// Higher scores come first, and equal ones are in reading order.
pub spec fn is_ranked(grasps: [Grasp]) -> Bool {
  every j in 0..grasps.size {
    every i in 0..j {
      grasps[i].score > grasps[j].score
        or grasps[i].score == grasps[j].score and is_earlier(grasps[i], grasps[j])
    }
  }
}

// Puts the best grasps first. The sort is stable, so ties stay as they were found.
pub fn rank(edit grasps: List<Grasp>) {
  claim is_permutation(grasps, old grasps)
  claim if is_in_reading_order(old grasps) { is_ranked(grasps) }

  // Flipping a score's bits reverses the order, and can't overflow as negating it could.
  grasps.sort_by_int(grasp => ~grasp.score)
}
