// Chooses picks as a planner would, on frames whose answers were worked out by hand.
import suction { Cup, Grasp, Pick, PickError, Point, choose_picks }
import u128 { U128 }
import ../bench/scenes { carton_with }

fn frame_where(height: Size, is_flat: fn(Int, Int) -> Bool) -> List<U128> {
  List.filled_by(height, y => suction.row_where(x => is_flat(x, y)))
}

fn pick(x: Int, y: Int, score: Int, margin: Int) -> Pick { Pick { x, y, score, margin } }
fn at(x: Int, y: Int) -> Point { Point { x, y } }

fn large_cup() -> Cup { Cup.round(diameter: 16, rim_width: 2) }
fn carton() -> List<U128> { carton_with((_, _) => false) }

fn carton_picks(
  count: Int,
  tolerance: Int,
  failed: [Point] = [],
  target: Point? = none,
) -> List<Pick> {
  choose_picks(carton(), large_cup(), count, tolerance, spacing: 16, failed: failed, target: target)
}

// The carton's first pick, when one of its cells isn't flat.
fn dented_carton_pick(dent: Point, tolerance: Int, target: Point?) -> List<Pick> {
  frame = carton_with((x, y) => at(x, y) == dent)
  choose_picks(frame, large_cup(), count: 1, tolerance: tolerance, spacing: 16, target: target)
}

test "a carton's middle comes first, and the tolerance is never relaxed to fill the list" {
  set_time_limit(120s)
  along_the_middle = [pick(52, 37, 208, 17), pick(36, 37, 208, 6), pick(68, 37, 208, 6)]
  expect carton_picks(5, tolerance: 2) == along_the_middle
  expect carton_picks(5, tolerance: 1)
    == along_the_middle.list() + [pick(52, 21, 208, 1), pick(52, 53, 208, 1)]
  expect carton_picks(5, tolerance: 17) == [pick(52, 37, 208, 17)]
  expect carton_picks(5, tolerance: 18) == []
  expect suction.scan(carton(), large_cup())[0] == Grasp { x: 30, y: 20, score: 208 }
}

test "picks keep their distance from a failed spot, which changes no margin" {
  set_time_limit(120s)
  expect carton_picks(2, 2, [at(52, 37)]) == [pick(36, 37, 208, 6), pick(68, 37, 208, 6)]
  expect carton_picks(1, 2, [at(37, 37)]) == [pick(53, 37, 208, 17)]
  expect carton_picks(1, 2, [at(36, 37)]) == [pick(52, 37, 208, 17)]
  expect carton_picks(1, 2, [at(Int.max_value(), Int.min_value())]) == [pick(52, 37, 208, 17)]
}

test "a long carton is picked by its middle first" {
  frame = frame_where(30, (x, _) => x <= 99)
  expect choose_picks(frame, large_cup(), count: 3, tolerance: 2, spacing: 30)
    == [pick(42, 7, 208, 7), pick(12, 7, 208, 7), pick(72, 7, 208, 7)]
}

test "a leak that's off to a corner limits the margin, but not the play" {
  frame = frame_where(7, (x, y) => x <= 6 and (x, y) != (1, 1))
  expect choose_picks(frame, Cup.parse("#"), count: 9, tolerance: 2, spacing: 1)
    == [pick(4, 3, 1, 2), pick(3, 4, 1, 2), pick(4, 2, 1, 2), pick(2, 4, 1, 2), pick(4, 4, 1, 2)]
  expect choose_picks(frame, Cup.parse("#"), count: 9, tolerance: 1, spacing: 1)[5]
    == pick(3, 3, 1, 1)
}

test "a higher score beats a wider margin" {
  cup = Cup.round(diameter: 8, rim_width: 1)
  whole = frame_where(10, (x, y) => x <= 9 or 20 <= x <= 27 and y <= 7)
  expect choose_picks(whole, cup, count: 5, tolerance: 0, spacing: 8)
    == [pick(1, 1, 52, 1), pick(20, 0, 52, 0)]

  dented = frame_where(10, (x, y) => x <= 9 and (x, y) != (4, 4) or 20 <= x <= 27 and y <= 7)
  expect choose_picks(dented, cup, count: 5, tolerance: 0, spacing: 8)
    == [pick(20, 0, 52, 0), pick(1, 1, 51, 1)]
  expect choose_picks(dented, cup, count: 5, tolerance: 1, spacing: 8) == [pick(1, 1, 51, 1)]
}

test "a margin stops at the frame's edges, and doesn't wrap" {
  frame = frame_where(5, (x, _) => x <= 4 or x >= 123)
  expect choose_picks(frame, Cup.parse("###\n#o#\n###"), count: 9, tolerance: 1, spacing: 1)
    == [pick(1, 1, 9, 1), pick(124, 1, 9, 1)]
}

test "a cup with blank rows and columns is picked at negative offsets" {
  frame = frame_where(3, (x, _) => x <= 2)
  expect choose_picks(frame, Cup.parse("...\n...\n..#"), count: 3, tolerance: 0, spacing: 1)
    == [pick(-1, -1, 1, 1), pick(-1, -2, 1, 0), pick(-2, -1, 1, 0)]
}

test "a count of 0 gives no picks, and nor does a frame with no rows" {
  expect carton_picks(0, tolerance: 0) == []
  expect choose_picks([], large_cup(), count: 5, tolerance: 0, spacing: 1) == []
}

test "a number that's below its range is refused, even if there would be no picks" {
  (frame, cup) = (each(carton(), []), large_cup())
  below = each(-1, Int.min_value())
  expect choose_picks(frame, cup, below, tolerance: 0, spacing: 1) fails :negative_count
  expect choose_picks(frame, cup, each(0, 5), below, spacing: 1) fails :negative_tolerance
  expect choose_picks(frame, cup, 0, tolerance: 0, spacing: below + 1) fails :spacing_below_one
  expect choose_picks(frame, cup, below, below, below) fails :negative_count
  expect choose_picks(frame, cup, 5, below, below) fails :negative_tolerance
}

expect "{PickError.negative_count}" == "the count of picks has to be 0 or more"
expect "{PickError.negative_tolerance}" == "the tolerance has to be 0 or more"
expect "{PickError.spacing_below_one}" == "the spacing has to be 1 or more"

test "the largest numbers are allowed, and distances are exact however far out a spot is" {
  (frame, cup, most) = (suction.parse_frame("###"), Cup.parse("#"), Int.max_value())
  expect choose_picks(frame, cup, most, tolerance: most, spacing: 1) == []
  expect choose_picks(frame, cup, most, tolerance: 0, spacing: most) == [pick(1, 0, 1, 0)]
  expect choose_picks(frame, cup, most, 0, most, [at(most, 0)]) == [pick(0, 0, 1, 0)]
  expect choose_picks(frame, cup, most, 0, most, [at(2 - most, 0)]) == [pick(2, 0, 1, 0)]
  expect choose_picks(frame, cup, most, 0, most, [at(0, -most)]) == [pick(1, 0, 1, 0)]
  expect choose_picks(frame, cup, most, 0, most, [at(0, 1 - most)]) == []
}

test "a wholly flat frame is picked in its middle, and has a pick for each of the scan's points" {
  set_time_limit(120s)
  frame = List.filled(480, u128.max_value)
  expect choose_picks(frame, large_cup(), count: 3, tolerance: 2, spacing: 16)
    == [pick(56, 232, 208, 56), pick(56, 216, 208, 56), pick(56, 248, 208, 56)]

  picks = choose_picks(frame, large_cup(), Int.max_value(), tolerance: 0, spacing: 1)
  points = picks.map(each_pick => Grasp { x: each_pick.x, y: each_pick.y, score: each_pick.score })
  expect picks.size == 52_545
  expect points.sorted_by(point => (point.y, point.x)) == suction.scan(frame, large_cup())
}

test "a target that scores as well as any pick comes first, and counts toward the count" {
  set_time_limit(120s)
  expect carton_picks(5, 2, target: at(45, 30))
    == [pick(45, 30, 208, 10), pick(61, 37, 208, 13), pick(45, 46, 208, 8)]
  expect carton_picks(1, 2, target: at(45, 30)) == [pick(45, 30, 208, 10)]
  expect carton_picks(0, 2, target: at(45, 30)) == []
}

test "a target that would be picked anyway is only picked once" {
  set_time_limit(120s)
  (middle, left, right) = (pick(52, 37, 208, 17), pick(36, 37, 208, 6), pick(68, 37, 208, 6))
  expect carton_picks(5, 2, target: none) == [middle, left, right]
  expect carton_picks(5, 2, target: at(52, 37)) == [middle, left, right]
  expect carton_picks(5, 2, target: at(68, 37)) == [right, middle, left]
}

test "a target that leaks blocks nothing, however far out it is" {
  set_time_limit(120s)
  (least, most) = (Int.min_value(), Int.max_value())
  target = each(at(29, 37), at(most, least), at(least, most), at(52 + 128, 37), at(52, 96))
  expect carton_picks(5, 2, target: target) == carton_picks(5, 2)
  expect choose_picks([], large_cup(), 5, 2, 16, target: target) == []
}

test "a target is kept when a stray cell cuts its margin, but not when one cuts its score" {
  set_time_limit(120s)
  expect dented_carton_pick(at(72, 45), 2, target: none) == [pick(43, 37, 208, 13)]
  expect dented_carton_pick(at(72, 45), 2, target: at(52, 37)) == [pick(52, 37, 208, 4)]
  expect dented_carton_pick(at(60, 45), 2, target: none) == [pick(37, 37, 208, 7)]
  expect dented_carton_pick(at(60, 45), 2, target: at(52, 37)) == [pick(37, 37, 208, 7)]
}

test "the picks after a target keep their distance from it, and from a failed spot" {
  expect carton_picks(2, 2, [at(36, 37)], target: at(60, 40))
    == [pick(60, 40, 208, 14), pick(52, 24, 208, 4)]
}

test "a flawed target is kept once no pick is better" {
  (cup, target) = (Cup.round(diameter: 8, rim_width: 1), at(21, 1))
  one_dent = frame_where(10, (x, y) => (x <= 9 or 20 <= x <= 29) and (x, y) != (24, 4))
  expect choose_picks(one_dent, cup, 2, 1, 8, target: target)
    == [pick(1, 1, 52, 1), pick(21, 1, 51, 1)]

  two_dents = frame_where(10, (x, y) => (x <= 9 or 20 <= x <= 29) and (x % 20, y) != (4, 4))
  expect choose_picks(two_dents, cup, 2, 1, 8, target: target)
    == [pick(21, 1, 51, 1), pick(1, 1, 51, 1)]
}

test "a target can be at a negative offset, and doesn't change what's refused" {
  (frame, cup) = (frame_where(3, (x, _) => x <= 2), Cup.parse("...\n...\n..#"))
  expect choose_picks(frame, cup, 3, 0, 1, target: at(-2, -2))
    == [pick(-2, -2, 1, 0), pick(-1, -1, 1, 1), pick(-1, -2, 1, 0)]
  expect choose_picks(frame, cup, 3, 0, 0, target: at(-2, -2)) fails :spacing_below_one
}

test "a target whose margin is below the tolerance is ignored, though it seals" {
  set_time_limit(120s)
  expect dented_carton_pick(at(72, 45), 4, target: at(52, 37)) == [pick(52, 37, 208, 4)]
  expect dented_carton_pick(at(72, 45), 5, target: at(52, 37)) == [pick(43, 37, 208, 13)]
  expect carton_picks(5, 2, target: at(31, 37)) == carton_picks(5, 2)
  expect carton_picks(5, 18, target: at(52, 37)) == []
}

test "a target that's closer than the spacing to a failed spot is ignored" {
  set_time_limit(120s)
  failed = [at(36, 37)]
  expect carton_picks(1, 2, failed, target: at(52, 30)) == [pick(52, 30, 208, 10)]
  expect carton_picks(5, 2, failed, target: each(at(51, 30), at(36, 37)))
    == carton_picks(5, 2, failed)
}

test "a seal that can't be picked doesn't beat the target" {
  cup = Cup.round(diameter: 8, rim_width: 1)
  frame =
    frame_where(10, (x, y) => (x <= 9 or 20 <= x <= 29) and (x % 20, y) != (4, 4) or 40 <= x <= 47)
  expect choose_picks(frame, cup, 1, 0, 8, target: at(21, 1)) == [pick(40, 1, 52, 0)]
  expect choose_picks(frame, cup, 1, 1, 8, target: at(21, 1)) == [pick(21, 1, 51, 1)]
  expect choose_picks(frame, cup, 1, 0, 8, [at(40, 1)], target: at(21, 1)) == [pick(21, 1, 51, 1)]
}

test "a larger tolerance drops a target that a smaller one keeps" {
  set_time_limit(120s)
  expect dented_carton_pick(at(69, 45), 2, target: at(52, 37)) == [pick(41, 37, 208, 11)]
  expect dented_carton_pick(at(69, 45), 1, target: at(52, 37)) == [pick(52, 37, 208, 1)]
}

test "a target that's just the spacing from a failed spot is kept, even if that's listed twice" {
  set_time_limit(120s)
  failed = List.filled(each(1, 2), at(40, 37))
  expect choose_picks(carton(), large_cup(), 1, 2, 16, failed, at(52, 37))
    == [pick(56, 37, 208, 17)]
  expect choose_picks(carton(), large_cup(), 1, 2, 12, failed, at(52, 37))
    == [pick(52, 37, 208, 17)]
}

test "a tear that's wholly inside the rim only lowers the score, which drops the target" {
  torn = carton_with((x, y) => 55 <= x <= 64 and y == 45)
  expect suction.score_at(torn, large_cup(), 52, 37) == 198
  expect choose_picks(torn, large_cup(), 2, 2, 16, target: at(52, 37))
    == [pick(39, 25, 208, 5), pick(65, 25, 208, 5)]
}

test "a parcel's seals can straddle the middle of a row, and two of the scan's bands" {
  set_time_limit(120s)
  frame = frame_where(600, (x, y) => 56 <= x <= 85 and 504 <= y <= 533)
  expect suction.scan(frame, large_cup()).size == 225
  expect choose_picks(frame, large_cup(), 3, 1, 6)
    == [pick(63, 511, 208, 7), pick(63, 505, 208, 1), pick(57, 511, 208, 1)]
  expect choose_picks(frame, large_cup(), 3, 1, 6, target: at(64, 512))
    == [pick(64, 512, 208, 6), pick(63, 506, 208, 2), pick(58, 512, 208, 2)]
}

test "a target can leave room for more picks than there are without it" {
  frame = frame_where(5, (x, y) => x <= 5 and (x, y) != (2, 2))
  cup = Cup.parse("..#\n.o.\n#..")
  expect choose_picks(frame, cup, 3, 0, 2) == [pick(2, 1, 3, 0), pick(0, 0, 3, 0)]
  expect choose_picks(frame, cup, 3, 0, 2, target: at(3, 2))
    == [pick(3, 2, 3, 0), pick(0, 0, 3, 0), pick(3, 0, 3, 0)]
}
