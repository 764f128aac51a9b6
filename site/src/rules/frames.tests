import ./helpers { Small, between }

fn listed(spans: [Span]) -> List<Int> {
  List.filled_by(25, frame => Int(frame)).filter(frame => includes(spans, frame))
}

test "a count includes the first frame and the last" {
  expect between(1001, 1048).count() == 48
  expect between(1001, 1001).count() == 1
}

test "a range can't run backward or leave the frame numbers" {
  expect span(1002, 1001) is none
  expect span(-1, 5) is none
  expect span(0, 100_000_000) is none
  expect span(0, 99_999_999)?.count() == 100_000_000
}

test "handles go on both ends, and stop at frame 0" {
  expect between(1009, 1056).with_handles(8) == between(1001, 1064)
  expect between(3, 10).with_handles(8) == between(0, 18)
}

test "ranges that touch are joined, and those a frame apart aren't" {
  expect text(merged([between(22, 22), between(11, 20), between(1, 10)])) == "1–20, 22"
}

test "ranges behave as sets of frames" (some_ends: [(Small, Small)], other_ends: [(Small, Small)]) {
  spans = some_ends.map(((a, b)) => between(a, b))
  others = other_ends.map(((a, b)) => between(a, b))
  expect count(spans) == listed(spans).size
  expect merged(spans) == merged(listed(spans).map(frame => between(frame, frame)))
  expect listed(merged(spans)) == listed(spans)
  expect listed(difference(spans, others)) == listed(spans).filter(it => not includes(others, it))
  expect extent(spans)?.first == listed(spans).first()
  expect extent(spans)?.last == listed(spans).last()
}
