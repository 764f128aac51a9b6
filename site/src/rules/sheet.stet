// Reads the effects house's delivery sheet, which has a row for each version of a shot.
import ./frames { Span }
import ./row_reader { Header, Problem, Unreadable, not_a }
import ./shots { Review, VersionNumber, version_name }

// `line` is the line of the box on which the row begins.
pub data Row {
  line: Size,
  number: VersionNumber,
  frames: Span,
  review: Review = :pending,
  artist: Text? = none,
  note: Text = "",
}

// Has each shot's rows under its code. They're in order of version, and no version has two.
pub type Sheet { pub readonly rows: Map<Text, List<Row>> = Map() }
  claim every code, own in @rows {
    shots.is_code(code) and not own.is_empty() and are_in_order(own)
  }

pub spec fn are_in_order(rows: [Row]) -> Bool {
  every later in 0..rows.size {
    every earlier in 0..later { rows[earlier].number < rows[later].number }
  }
}

// The sheet has the rows that could be read. It's not to be applied while there are problems.
pub data Reading { sheet: Sheet, problems: List<Problem> }

table review_named(status: Str) -> Review? {
  "approved" or "final"  => :approved
  "rejected" or "retake" => :rejected
  "pending" or ""        => :pending
  else                   => none
}

fn read_row(header: Header, cells: [Text], line: Size) -> (Text, Row) {
  clip = header.read_clip(cells)
  (version, status) = (header.cell(cells, :version), header.cell(cells, :status))
  number =
    shots.read_version(version) else fail not_a("version from 0 to {shots.max_version}", version)
  review = review_named(status.lower_ascii()) else fail Unreadable {
    message: "“{status}” isn't a status. Use approved, final, rejected, retake or pending.",
  }

  name = header.cell(cells, :artist)
  artist: Text? = if name.is_empty() { none } else { name }
  (
    clip.code,
    Row { line, number, frames: clip.frames, review, artist, note: header.cell(cells, :note) },
  )
}

// Returns the line of the row that the sheet already has for this version, in which case it's
// left as it was.
fn Sheet.add(edit self, code: Str, take row: Row) -> Size? {
  require shots.is_code(code)

  edit own = @rows.get_or_insert(code, [])
  position = own.find_where(it => it.number >= row.number) else own.size
  if own.get(position) is some(other) and other.number == row.number { return other.line }
  own.insert(position, row)
  none
}

pub fn read_sheet(text: Str) -> Reading {
  (rows, unreadable) = row_reader.read_rows(text, :sheet, read_row, _ => fail Unreadable {
    message: "A sheet needs a header above its rows, such as Shot, Version, In, Out.",
  })

  // With the shots in order of code, nothing depends on the order of the rows.
  var sheet = Sheet {}, problems = unreadable
  for (code, row) in rows.sorted_by(it => it.0[..]) {
    earlier = sheet.add(code, row) else continue
    problems.push(Problem {
      line: row.line,
      message: "{code} {version_name(row.number)} is already on line {earlier}.",
    })
  }

  Reading { sheet, problems: problems.sorted_by(it => it.line) }
}
