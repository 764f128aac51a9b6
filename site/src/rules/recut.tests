import ./helpers { Small, between, clip, cut_using, shot_with }
import ./shots { Review }

const approved = shot_with([(1001, 1064, :approved)])
const feature = cut_using([(1009, 1056)])

// Gives the first cut a list with these ranges of the shot, and returns what happens to it.
fn recut_to(shot: Shot, all_cuts: [Cut], ranges: [(Int, Int)]) -> Change {
  compare(Map.of([shot], it => (it.code, it)), all_cuts, 0, cut_using(ranges).clips, 8)[0]
}

test "an approved shot goes to one of four piles" {
  expect recut_to(approved, [feature], [(1009, 1056)]).outcome == :unchanged
  expect recut_to(approved, [feature], [(1001, 1064)]).outcome == :absorbed
  expect recut_to(approved, [feature], [(1009, 1065)]).outcome == :extension
  expect recut_to(approved, [feature], []).outcome == :dropped
}

test "a slip or a trim is a change, but splitting a clip in two isn't" {
  expect recut_to(approved, [feature], [(1010, 1057)]).outcome == :absorbed
  expect recut_to(approved, [feature], [(1009, 1020), (1030, 1056)]).outcome == :absorbed
  expect recut_to(approved, [feature], [(1030, 1056), (1009, 1029)]).outcome == :unchanged
}

test "only an active trailer keeps a shot that leaves the feature" {
  trailer = Cut { ..cut_using([(1020, 1030)]), name: "Trailer" }
  kept = recut_to(approved, [feature, trailer], [])
  expect kept.outcome == :absorbed and kept.kept_by == ["Trailer"]
  expect recut_to(approved, [feature, Cut { ..trailer, is_active: false }], []).outcome == :dropped
}

test "a shot that was short last week is still short, but adds no work" {
  change = recut_to(approved, [cut_using([(1009, 1070)])], [(1009, 1070)])
  expect change.outcome == :extension
  expect change.added_frames() == 0 and not change.loses_approval()
  expect recut_to(approved, [cut_using([(1009, 1070)])], [(1009, 1075)]).added_frames() == 5
}

test "an unfinished shot is extra work only if it's coming back or has outgrown its order" {
  unfinished = shot_with([])
  expect extra_work([recut_to(unfinished, [feature], [(1005, 1060)])]).is_empty()
  expect extra_work([recut_to(unfinished, [feature], [(1005, 1065)])]).size == 1
  expect extra_work([recut_to(unfinished, [cut_using([])], [(1009, 1056)])]).size == 1
}

test "an unfinished shot that moves back from another part of the take is extra work" {
  change = recut_to(shot_with([]), [cut_using([(2001, 2010)])], [(1009, 1056)])
  expect change.added_frames() == 64
  expect extra_work([change]).size == 1
}

test "an unknown code is one new shot, however many clips it has" {
  [change] = compare(Map(), [cut_using([])], 0, [clip("B", 30, 40), clip("B", 10, 20)], 4)
    else panic("there should be one change")
  expect change.outcome == :new_shot
  expect change.after.job?.deliver == between(6, 44)
  expect change.added_frames() == 39
}

type Ends = (Small, Small)

fn each_frame(ranges: [Ends]) -> List<Int> {
  List
    .filled_by(25, it => Int(it))
    .filter(frame => ranges.any(((a, b)) => min(a, b) <= frame <= max(a, b)))
}

fn widened(ranges: [Ends]) -> List<(Int, Int)> { ranges.map(((a, b)) => (Int(a), Int(b))) }

test "the piles match a model that looks at each frame" (
  signed_off: Ends,
  others: [(Ends, Review)],
  was: Ends,
  now: List<Ends>,
  trailer: List<Ends>,
) {
  versions = [(signed_off, Review.approved)] + others
  shot = shot_with(versions.map(((ends, review)) => (Int(ends.0), Int(ends.1), review)))
  (before, after) = (each_frame(trailer + [was]), each_frame(trailer + now))
  is_covered = versions.any(
    ((ends, review)) => review == :approved and after.all(it => each_frame([ends]).has(it))
  )

  change = recut_to(shot, [cut_using(widened([was])), cut_using(widened(trailer))], widened(now))
  expect (change.outcome == :dropped) == after.is_empty()
  expect (change.outcome == :extension) == not is_covered
  expect (change.outcome == :unchanged) == (is_covered and before == after)
}
