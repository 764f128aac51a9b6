// Short ways to build the rules' values in tests.
import time
import ./cut_list
import ./cuts { Clip, Cut }
import ./frames { Span }
import ./row_reader { Problem }
import ./sheet { Row, Sheet }
import ./shots { Brief, Review, Shot, Version }

// Small numbers make generated ranges overlap and touch often.
pub type Small = Int where 0 <= it <= 24

pub const day = time.Date.of(2027, 1, 8) else panic("that's a date")

pub fn between(a: Int, b: Int) -> Span { Span { first: min(a, b), last: max(a, b) } }

pub fn clip(code: Str, a: Int, b: Int) -> Clip { Clip { code, frames: between(a, b) } }

pub fn sheet_of(text: Str) -> Sheet {
  reading = sheet.read_sheet(text)
  expect reading.problems == []
  reading.sheet
}

pub fn rows_of(code: Str, text: Str) -> List<Row> { sheet_of(text).rows.get(code) else [] }

// Returns shot A, which was ordered as 1001–1064 with its handles.
pub fn shot_with(delivered: [(Int, Int, Review)]) -> Shot {
  var shot = Shot { code: "A", brief: Brief { frames: between(1009, 1056), handles: 8 } }
  for index, (a, b, review) in delivered {
    shot.versions.push(Version { number: index + 1, frames: between(a, b), day, review })
  }

  shot
}

// Returns an active cut that uses these ranges of shot A.
pub fn cut_using(ranges: [(Int, Int)]) -> Cut {
  Cut { name: "Cut", clips: ranges.map(((a, b)) => clip("A", a, b)) }
}

pub fn numbered(problems: [Problem]) -> List<Text> { problems.map(it => "{it.line}: {it.message}") }

pub fn list_problems(text: Str) -> List<Text> { numbered(cut_list.read_list(text).problems) }

pub fn sheet_problems(text: Str) -> List<Text> { numbered(sheet.read_sheet(text).problems) }

// Sorts a row's cells by their drawn `places`, so that a header and its rows are shuffled alike.
pub fn in_order(cells: [Text], places: [u8]) -> List<Text> {
  List.filled_by(cells.size, it => it).sorted_by(it => places[it]).map(it => cells[it])
}

// A line of a cut list. `miscount` is added to its true count.
pub data DrawnClip { number: u8, range: Span, miscount: Miscount }
pub type Miscount = Int where -1 <= it <= 1

pub fn DrawnClip.clip(self) -> Clip { Clip { code: "S_{@number}", frames: @range } }

// Returns the shot, the first frame, the last frame and the count.
pub fn DrawnClip.cells(self) -> List<Text> {
  (first, last) = (@range.first, @range.last)
  ["s_{@number}", "{first}", "{last}", "{last - first + 1 + @miscount}"]
}
