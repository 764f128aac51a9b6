// Places frames along a bar, as percentages of its width.
import ../rules/frames { Span }

pub data Scale { whole: Span }

pub fn fitting(base: Span, others: [Span]) -> Scale {
  Scale { whole: frames.extent([base] + others) else base }
}

pub fn Scale.left(self, part: Span) -> F64 { percent(part.first - @whole.first, @whole.count()) }

pub fn Scale.width(self, part: Span) -> F64 { percent(part.count(), @whole.count()) }

pub fn percent(part: Int, whole: Int) -> F64 {
  (F64(part) * 100_000.0 / F64(whole)).round() / 1000.0
}

test "a frame takes up room, so the last one reaches the end of the bar" {
  last_frame = Span { first: 1004, last: 1004 }
  scale = fitting(Span { first: 1001, last: 1002 }, [last_frame])
  expect (scale.left(last_frame), scale.width(last_frame)) == (75.0, 25.0)
}
