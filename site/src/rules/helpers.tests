// Short ways to build the rules' values in tests.
import time
import ./cuts { Clip, Cut }
import ./frames { Span }
import ./sheet { Sheet }
import ./shots { Brief, Review, Shot, Version }

// Small numbers make generated ranges overlap and touch often.
pub type Small = Int where 0 <= it <= 24

pub const day = time.Date.of(2027, 1, 8) else panic("that's a date")

pub fn between(a: Int, b: Int) -> Span { Span { first: min(a, b), last: max(a, b) } }

pub fn clip(code: Str, a: Int, b: Int) -> Clip { Clip { code, frames: between(a, b) } }

pub fn sheet_of(text: Str) -> Sheet {
  reading = sheet.read_sheet(text)
  expect reading.problems == []
  reading.sheet
}

// Returns shot A, which was ordered as 1001–1064 with its handles.
pub fn shot_with(delivered: [(Int, Int, Review)]) -> Shot {
  var shot = Shot { code: "A", brief: Brief { frames: between(1009, 1056), handles: 8 } }
  for index, (a, b, review) in delivered {
    shot.versions.push(Version { number: index + 1, frames: between(a, b), day, review })
  }

  shot
}

// Returns an active cut that uses these ranges of shot A.
pub fn cut_using(ranges: [(Int, Int)]) -> Cut {
  Cut { name: "Cut", clips: ranges.map(((a, b)) => clip("A", a, b)) }
}
