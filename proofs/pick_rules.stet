// What follows from the rules for picks.

part of pick_rules

// The cup can't slide far, since any one of its rim cells has to stay in the frame.
pub proof fn slides_end(frame: [U128], cup: Cup, x: Int, y: Int, way: Way, steps: Int) {
  require steps >= 0, can_slide(frame, cup, x, y, way, steps)
  claim steps < row_width + frame.size
  claim -row_width < x < row_width and -cup.rim.size < y < frame.size

  row = cup.rim.find_where(rim => rim != u128.zero) else return
  prove is_set(cup.rim[row], cells.first(cup.rim[row]))
  prove lies_flat(frame, cup.rim, x, y)
  prove lies_flat(frame, cup.rim, x + columns_in(way, steps), y + rows_in(way, steps))
}

// A seal can slide just as far as `most_steps` says.
pub proof fn is_the_most(frame: [U128], cup: Cup, x: Int, y: Int, way: Way, steps: Int) {
  spec most = most_steps(frame, cup, x, y, way)

  require steps >= 0, lies_flat(frame, cup.rim, x, y)

  claim most >= 0 and can_slide(frame, cup, x, y, way, steps) == (steps <= most)

  slides_end(frame, cup, x, y, way, most)
}

pub proof fn can_keep(request: Request, kept: [Pick], pick: Pick) {
  require request.begins_with(kept), request.is_next(pick, kept)
  claim request.begins_with(kept + [pick])
}

proof fn answers_begin_alike(request: Request, a: [Pick], b: [Pick], size: Int) {
  require request.begins_with(a), request.begins_with(b), 0 <= size <= min(a.size, b.size)
  claim a[..size] == b[..size]

  if size > 0 {
    last = size - 1
    answers_begin_alike(request, a, b, last)
  }
}

// The rules leave no choice of picks, or of their order.
pub proof fn only_one_answer(request: Request, a: [Pick], b: [Pick]) {
  require request.is_answered_by(a), request.is_answered_by(b)
  claim a == b

  answers_begin_alike(request, a, b, min(a.size, b.size))

  // The shorter list can't have stopped early, since the longer one's next pick was still open.
  if a.size < b.size { prove request.is_next(b[a.size], a) }
}

pub proof fn answers_are_safe(request: Request, kept: [Pick]) {
  spec tolerance = request.settings.tolerance

  require request.begins_with(kept)

  claim every i, pick in kept { forgives(request.frame, request.cup, pick, tolerance) } by {
    prove request.is_next(pick, kept[..i])
    is_the_most(request.frame, request.cup, pick.x, pick.y, :all_directions, tolerance)
  }

  claim are_apart(kept, request.failed, request.settings.spacing)
}

// How the answer to a request compares with the `usual` one, which has no target.
pub proof fn what_a_target_changes(request: Request, aimed: [Pick], usual: [Pick]) {
  spec untargeted = Request { ..request, target: none }

  require request.is_answered_by(aimed), untargeted.is_answered_by(usual)

  claim aimed.is_empty() == usual.is_empty()
    and (usual.is_empty() or aimed[0].score == usual[0].score)
  claim if not request.keeps_target() { aimed == usual }
  claim if request.settings.count > 0 and request.target is some(spot) {
    request.keeps_target()
      == (request.is_open(spot.x, spot.y, []) and every pick in usual {
        pick.score <= flat_count(request.frame, request.cup.mask, spot.x, spot.y)
      })
  }

  if not usual.is_empty() { prove untargeted.is_next(usual[0], []) }
  if not aimed.is_empty() { prove request.is_next(aimed[0], []) }
  prove every i, pick in usual {
    request.is_open(pick.x, pick.y, [])
      and pick.score == flat_count(request.frame, request.cup.mask, pick.x, pick.y)
  } by {
    prove untargeted.is_next(pick, usual[..i])
  }

  if not request.keeps_target() {
    prove every i, pick in usual { request.is_next(pick, usual[..i]) } by {
      prove untargeted.is_next(pick, usual[..i])
    }

    only_one_answer(request, aimed, usual)
  }
}
