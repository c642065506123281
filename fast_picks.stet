// Chooses picks without sorting the seals, since only a few of them are usually wanted.

import u128 { U128 }
import ./cups { Cup }
import ./fast
import ./pick_rules { Request }
import ./picks { Candidate, Pick, Point, Settings }
import ./plain_picks
import ./seal_map { SealMap }
import ./selection { Selection }

pub fn choose(
  frame: [U128],
  cup: Cup,
  settings: Settings,
  failed: [Point],
  target: Point?,
) -> List<Pick> {
  spec request = Request { frame, cup, settings, failed, target }

  claim same as plain_picks.choose
  claim request.is_answered_by(result)
  claim never panics

  seals = fast.scan(frame, cup)
  kept = if seals.is_empty() {
    List<Pick>()
  } else {
    choose_on(SealMap.new(frame, cup, seals), settings, failed, target)
  }

  proof pick_rules.only_one_answer(
    request,
    kept,
    plain_picks.choose(frame, cup, settings, failed, target),
  )
  kept
}

fn choose_on(take map: SealMap, settings: Settings, failed: [Point], target: Point?) -> List<Pick> {
  spec request = Request { frame: old map.frame, cup: old map.cup, settings, failed, target }

  claim request.is_answered_by(result)

  var selection = Selection.new(map, settings, failed, proof_only(request))
  while selection.kept.size < settings.count {
    invariant selection.kept.size <= settings.count and request.begins_with(selection.kept)
    decreases settings.count - selection.kept.size

    seal = next_pick(edit selection, target) else break

    // The picks so far begin the answer, and they still do once the next one is added.
    proof pick_rules.can_keep(request, selection.kept, seal.pick())
    selection.keep(seal)
  }

  selection.into_picks()
}

// The next pick is the best open seal, but an open target that scores as much is the first one.
fn next_pick(edit selection: Selection, target: Point?) -> Candidate? {
  spec request = old selection.request
  spec kept = old selection.kept

  proved require selection.request.target == target
  claim selection.request == request and selection.kept == kept
  claim if result is some(seal) {
    request.is_next(seal.pick(), kept)
  } else {
    every x: Int, y: Int { not request.is_open(x, y, kept) }
  }

  best = try selection.find_best()
  if selection.kept.is_empty()
      and target is some(offset)
      and selection.open_seal_at(offset) is some(aimed)
      and aimed.score >= best.score {
    return aimed
  }

  best
}
