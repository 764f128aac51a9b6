// Ranges of frames. A range includes both its first frame and its last.
import json { Json }

// Eight digits are enough to number a whole day of timecode at any frame rate.
pub const max_frame = 99_999_999

pub type Frame = Int where 0 <= it <= max_frame, "Use a whole number from 0 to 99,999,999."

pub data Span { first: Frame, last: Frame } where first <= last
pub Span is Json

// Returns none if either number isn't a frame, or if the range runs backward.
pub fn span(first: Int, last: Int) -> Span? {
  if not (0 <= first <= last <= max_frame) { return none }
  Span { first, last }
}

pub fn Span.text(self) -> Text {
  if @first == @last { "{@first}" } else { "{@first}–{@last}" }
}

pub fn Span.has(self, frame: Int) -> Bool { @first <= frame <= @last }

pub fn Span.count(self) -> Int {
  claim result == range_list(@first, @last + 1).size

  @last - @first + 1
}

pub fn Span.contains(self, other: Span) -> Bool {
  claim result == every frame: Int {
    if other.has(frame) { @has(frame) }
  }

  @has(other.first) and @has(other.last)
}

pub fn Span.overlaps(self, other: Span) -> Bool { @first <= other.last and other.first <= @last }

// Adds spare frames at both ends, as far as there are frame numbers for them.
pub fn Span.with_handles(self, handles: Frame) -> Span {
  claim result.contains(self)

  Span { first: max(@first - handles, 0), last: min(@last + handles, max_frame) }
}

pub fn includes(spans: [Span], frame: Int) -> Bool { spans.any(it => it.has(frame)) }

// Returns the frames that `other` lacks, which may lie at the head, at the tail or at both.
pub fn Span.without(self, other: Span) -> List<Span> {
  claim every frame: Int {
    includes(result, frame) == (@has(frame) and not other.has(frame))
  }

  var parts = List<Span>()
  if @first < other.first {
    parts.push(Span { first: @first, last: min(@last, other.first - 1) })
  }

  if @last > other.last {
    parts.push(Span { first: max(@first, other.last + 1), last: @last })
  }

  parts
}

// Returns the shortest range that contains all of these.
pub fn extent(spans: [Span]) -> Span? {
  claim (result is none) == spans.is_empty()
  claim if result is some(whole) {
    every part in spans { whole.first <= part.first and part.last <= whole.last }
  }

  claim if result is some(whole) { includes(spans, whole.first) and includes(spans, whole.last) }

  var whole = try spans.first()
  for part in spans {
    whole = Span { first: min(whole.first, part.first), last: max(whole.last, part.last) }
  }

  whole
}

// The ranges are in order, with at least one frame between each and the next.
pub spec fn are_apart(spans: [Span]) -> Bool {
  every later in 0..spans.size {
    every earlier in 0..later { spans[earlier].last + 1 < spans[later].first }
  }
}

// Returns the same frames in order, with ranges that overlap or touch joined into one.
pub fn merged(spans: [Span]) -> List<Span> {
  claim every frame: Int { includes(result, frame) == includes(spans, frame) }
  claim are_apart(result)
  claim result.is_empty() == spans.is_empty()

  in_order = spans.sorted_by(it => it.first)
  var joined = List<Span>()
  for at, next in in_order {
    invariant every frame: Int { includes(joined, frame) == includes(in_order[..at], frame) }
    invariant every earlier in joined {
      every later in in_order[at..] { earlier.first <= later.first }
    }

    if joined.last() is some(previous) and next.first <= previous.last + 1 {
      joined[joined.size - 1] = Span { first: previous.first, last: max(previous.last, next.last) }
    } else {
      joined.push(next)
    }
  }

  joined
}

// What the brief means by a frame count. It goes through the frame numbers one at a time.
pub spec fn one_by_one(is_counted: fn(Int) -> Bool) -> Int {
  range_list(0, max_frame + 1).count(is_counted)
}

// The frames of one range that are below `end`.
proof fn counts_one(range: Span, end: Int) {
  require end >= 0
  claim range_list(0, end).count(frame => range.has(frame))
    == max(min(end, range.last + 1) - range.first, 0)

  if end > 0 { counts_one(range, end - 1) }
}

// Ranges that share no frame can have their counts added up.
proof fn counts_apart(spans: [Span]) {
  require are_apart(spans)
  claim spans.sum(it => it.count()) == one_by_one(frame => includes(spans, frame))

  if spans.size > 0 {
    counts_apart(spans[..spans.size - 1])
    counts_one(spans[spans.size - 1], max_frame + 1)
  }
}

// A frame that's in several of the ranges counts once.
pub fn count(spans: [Span]) -> Int {
  claim result == one_by_one(frame => spans.any(it => it.first <= frame <= it.last))

  joined = merged(spans)
  proof counts_apart(joined)
  joined.sum(it => it.count())
}

// Returns the frames of `spans` that aren't in `others`.
pub fn difference(spans: [Span], others: [Span]) -> List<Span> {
  claim every frame: Int {
    includes(result, frame) == (includes(spans, frame) and not includes(others, frame))
  }

  var left: List<Span> = spans
  for other in others { left = left.flat_map(it => it.without(other)) }

  left
}

fn are_within(spans: [Span], others: [Span]) -> Bool {
  claim result == every frame: Int {
    if includes(spans, frame) { includes(others, frame) }
  }

  outside = difference(spans, others)
  prove outside.is_empty() or includes(outside, outside[0].first)
  outside.is_empty()
}

// Whether two lists have the same frames, however those are divided into ranges.
pub fn are_same(a: [Span], b: [Span]) -> Bool {
  claim result == every frame: Int { includes(a, frame) == includes(b, frame) }

  are_within(a, b) and are_within(b, a)
}

pub fn text(spans: [Span]) -> Text { spans.map(it => it.text()).join(", ") }

pub fn in_words(total: Int) -> Text {
  "{total.with_commas()} {if total == 1 { "frame" } else { "frames" }}"
}
