// Ranges of frames. A range includes both its first frame and its last.
import json { Json }

// Eight digits are enough to number a whole day of timecode at any frame rate.
pub const max_frame = 99_999_999

pub type Frame = Int where 0 <= it <= max_frame, "Use a whole number from 0 to 99,999,999."

pub data Span { first: Frame, last: Frame } where first <= last
pub Span is Json

// Returns none if either number isn't a frame, or if the range runs backward.
pub fn span(first: Int, last: Int) -> Span? {
  if not (0 <= first <= last <= max_frame) { return none }
  Span { first, last }
}

pub fn Span.text(self) -> Text {
  if @first == @last { "{@first}" } else { "{@first}–{@last}" }
}

pub fn Span.has(self, frame: Int) -> Bool { @first <= frame <= @last }

pub fn Span.count(self) -> Int {
  claim result == range_list(@first, @last + 1).size

  @last - @first + 1
}

pub fn Span.contains(self, other: Span) -> Bool {
  claim result == every frame: Int {
    if other.has(frame) { @has(frame) }
  }

  @has(other.first) and @has(other.last)
}

pub fn Span.overlaps(self, other: Span) -> Bool { @first <= other.last and other.first <= @last }

// Adds spare frames at both ends, as far as there are frame numbers for them.
pub fn Span.with_handles(self, handles: Frame) -> Span {
  claim result.contains(self)

  Span { first: max(@first - handles, 0), last: min(@last + handles, max_frame) }
}

pub fn includes(spans: [Span], frame: Int) -> Bool { spans.any(it => it.has(frame)) }

// Returns the frames that `other` lacks, which may lie at the head, at the tail or at both.
pub fn Span.without(self, other: Span) -> List<Span> {
  claim every frame: Int {
    includes(result, frame) == (@has(frame) and not other.has(frame))
  }

  var parts = List<Span>()
  if @first < other.first {
    parts.push(Span { first: @first, last: min(@last, other.first - 1) })
  }

  if @last > other.last {
    parts.push(Span { first: max(@first, other.last + 1), last: @last })
  }

  parts
}

// Returns the shortest range that contains all of these.
pub fn extent(spans: [Span]) -> Span? {
  claim (result is none) == spans.is_empty()
  claim if result is some(whole) {
    every part in spans { whole.first <= part.first and part.last <= whole.last }
  }

  var whole = try spans.first()
  for part in spans {
    whole = Span { first: min(whole.first, part.first), last: max(whole.last, part.last) }
  }

  whole
}

// Returns the same frames in order, with ranges that overlap or touch joined into one.
pub fn merged(spans: [Span]) -> List<Span> {
  var joined = List<Span>()
  for next in spans.sorted_by(it => it.first) {
    if joined.last() is some(previous) and next.first <= previous.last + 1 {
      joined[joined.size - 1] = Span { first: previous.first, last: max(previous.last, next.last) }
    } else {
      joined.push(next)
    }
  }

  joined
}

// A frame that's in several of the ranges counts once.
pub fn count(spans: [Span]) -> Int { merged(spans).sum(it => it.count()) }

// Returns the frames of `spans` that aren't in `others`.
pub fn difference(spans: [Span], others: [Span]) -> List<Span> {
  claim every frame: Int {
    includes(result, frame) == (includes(spans, frame) and not includes(others, frame))
  }

  var left: List<Span> = spans
  for other in others { left = left.flat_map(it => it.without(other)) }

  left
}

fn are_within(spans: [Span], others: [Span]) -> Bool {
  claim result == every frame: Int {
    if includes(spans, frame) { includes(others, frame) }
  }

  outside = difference(spans, others)
  prove outside.is_empty() or includes(outside, outside[0].first)
  outside.is_empty()
}

// Whether two lists have the same frames, however those are divided into ranges.
pub fn are_same(a: [Span], b: [Span]) -> Bool {
  claim result == every frame: Int { includes(a, frame) == includes(b, frame) }

  are_within(a, b) and are_within(b, a)
}

pub fn text(spans: [Span]) -> Text { spans.map(it => it.text()).join(", ") }

pub fn in_words(total: Int) -> Text {
  "{total.with_commas()} {if total == 1 { "frame" } else { "frames" }}"
}
