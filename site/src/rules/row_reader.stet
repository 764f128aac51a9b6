// Reads the header and the rows of a pasted cut list or delivery sheet. A line that was skipped
// would look like a dropped shot, so every line that isn't blank, a comment, the header or part of
// a note has to give a row or a problem.
import ./cuts { Clip }
import ./frames { Frame }
import ./quoting { ClipColumns, Separator }
import ./shots

pub data Problem { key line: Size, message: Text }

pub data Unreadable { message: Text }

const misplaced_mark = Unreadable { message: "A quotation mark is out of place." }

pub type Kind = cut_list | sheet

pub table Column | label: Str        | is_required: Bool | is_in_a_cut_list: Bool {
  code           | "the shot"        | true              | true
  first          | "the first frame" | true              | true
  last           | "the last frame"  | true              | true
  count          | "the frame count" | false             | true
  version        | "the version"     | true              | false
  status         | "the status"      | false             | false
  artist         | "the artist"      | false             | false
  note           | "the note"        | false             | false
}

fn Kind.reads(self, column: Column) -> Bool { self == :sheet or column.is_in_a_cut_list }

table column_named(heading: Str) -> Column? {
  "shot" or "shot code" or "shot name" or "code" or "vfx id" => :code
  "first" or "first frame" or "in" or "cut in" or "start" => :first
  "last" or "last frame" or "out" or "cut out" or "end" => :last
  "frames" or "frame count" or "count" or "duration" or "cut duration" or "length" => :count
  "version"         => :version
  "status"          => :status
  "artist"          => :artist
  "note" or "notes" => :note
  else              => none
}

// A column that the page has no use for is none.
pub type Header {
  kind: Kind,
  separator: Separator,
  columns: List<Column?>,
  clip_columns: ClipColumns,
}

pub fn cells_of(line: Str, separator: Separator) -> List<Text> {
  quoting.split_line(line, separator) else fail misplaced_mark
}

fn column_headed(typed: Str) -> Column? { column_named(typed.lower_ascii().replace("_", " ")) }

fn Kind.column_for(self, heading: Str) -> Column? {
  column = try column_headed(heading)
  if @reads(column) { column } else { none }
}

// Two words with one space between them are a single heading if they make a known one, as "Cut In"
// does.
fn spaced_headings(line: Str) -> List<Text> {
  var headings = List<Text>(), previous = ""
  for word in line.trim().split(' ') {
    pair = "{previous} {word}"
    if column_headed(pair) is not none {
      headings[headings.size - 1] = pair
      previous = ""
    } else {
      if not word.is_empty() { headings.push(word) }
      previous = word
    }
  }

  headings
}

// Returns none if the line doesn't name the columns that a row needs.
fn read_header(line: Str, kind: Kind) -> Header? {
  separator = quoting.separator_in(line)
  headings = if separator == :spaces { spaced_headings(line) } else { cells_of(line, separator) }
  columns = headings.map(it => kind.column_for(it))
  if Column.all.any(it => it.is_required and kind.reads(it) and not columns.has(it)) { return none }
  for column in Column.all {
    if columns.count(it => it == column) > 1 {
      fail Unreadable { message: "More than one column could be {column.label}." }
    }
  }

  clip_columns = ClipColumns {
    code: try columns.find(:code),
    first: try columns.find(:first),
    last: try columns.find(:last),
  }

  Header { kind, separator, columns, clip_columns }
}

// The clip has what was typed in this cell. A count can be left blank, and includes both ends.
spec fn agrees(clip: Clip, column: Column, cell: Str) -> Bool {
  match column {
    :code => shots.read_code(cell) == clip.code
    :first => cell.to_int() == clip.frames.first
    :last => cell.to_int() == clip.frames.last
    :count => cell.is_empty() or cell.to_int() == clip.frames.last - clip.frames.first + 1
    :version | :status | :artist | :note => true
  }
}

pub fn Header.read_clip(self, cells: [Text]) -> Clip {
  claim if succeeds {
    every column in Column.all {
      if @columns.find(column) is some(at) and cells.get(at) is some(cell) {
        agrees(result, column, cell)
      }
    }
  }

  if cells.size > @columns.size {
    fail Unreadable { message: "There are more cells here than in the header." }
  }

  if cells.size < @columns.size and @can_hide_a_blank(cells.size) {
    fail Unreadable {
      message: "A cell is blank, and spaces don't show which. Use commas or tabs between the cells.",
    }
  }

  to_clip(@cell(cells, :code), @cell(cells, :first), @cell(cells, :last), @cell(cells, :count))
}

// Between spaces, a cell that's left blank moves the later ones into the wrong columns.
fn Header.can_hide_a_blank(self, cell_count: Size) -> Bool {
  optional = @columns.find_where(it => it?.is_required != true) else return false
  if @separator != :spaces or (@kind == :sheet and cell_count <= optional) { return false }

  // A stray cell does no harm in a count's place, since that's only checked.
  @columns[optional] is some(:status | :artist | :note)
    or @columns[optional + 1..].any(it => it is not none)
}

// A name, a note or a column that the page ignores can hold anything, such as the take "# 3".
fn Header.check_comment(self) {
  if @columns[0] is none | some(:artist | :note) {
    fail Unreadable {
      message: "This could be a row or a comment. Remove the “#”, or the whole line.",
    }
  }
}

pub fn Header.cell(self, cells: [Text], column: Column) -> Text {
  position = @columns.find(column) else return ""
  cells.get(position) else ""
}

pub fn to_clip(typed_code: Str, first: Str, last: Str, count: Str) -> Clip {
  claim if succeeds {
    agrees(result, :code, typed_code)
      and agrees(result, :first, first)
      and agrees(result, :last, last)
      and agrees(result, :count, count)
      and shots.is_code(result.code)
  }

  code = shots.read_code(typed_code) else fail not_a("shot code", typed_code)
  range = frames.span(read_frame(first), read_frame(last))
    else fail Unreadable { message: "The last frame, {last}, comes before the first, {first}." }
  if not count.is_empty() { check_count(range, count) }
  Clip { code, frames: range }
}

fn read_frame(cell: Str) -> Frame {
  Frame.of(cell.to_int() else fail not_a("frame number", cell))
    else fail not_a("frame number", cell)
}

// Editing systems often give the frame after the last as the out point, and a count reveals that.
fn check_count(range: frames.Span, cell: Str) {
  count = cell.to_int() else fail not_a("frame count", cell)
  if count == range.count() { return }
  hint = if count == range.count() - 1 {
    " Both the first frame and the last are counted."
  } else {
    ""
  }

  fail Unreadable {
    message: "{range.text()} is {frames.in_words(range.count())}, not {count}.{hint}",
  }
}

pub fn not_a(thing: Str, cell: Str) -> Unreadable {
  Unreadable {
    message: if cell.is_empty() { "A {thing} is missing." } else { "“{cell}” isn't a {thing}." },
  }
}

pub fn lines_of(text: Str) -> List<Text> {
  text.replace("\u{feff}", "").replace("\r\n", "\n").replace("\r", "\n").lines().map(it => Text(it))
}

fn is_comment(line: Str) -> Bool { line.trim().starts_with("# ") }

// Gives what each row is read as, and the problems. `read_row` gets a row under the header, with
// the number of its first line, and `read_plain` a line that has no header above it.
pub fn read_rows<T: Owned>(
  text: Str,
  kind: Kind,
  read_row: fn(Header, [Text], Size) -> T fails Unreadable,
  read_plain: fn(Str) -> T fails Unreadable,
) -> (List<T>, List<Problem>) {
  lines = lines_of(text)
  var found = List<T>(), problems = List<Problem>(), header: Header? = none, start = 0
  while start < lines.size {
    index = start
    line = lines[index]
    start += 1
    if line.bytes.all(it => it is ' ' | '\t' | ',' | ';') { continue }
    {
      if is_comment(line) {
        if header is some(known) { known.check_comment() }
      } else if header is some(known) {
        (line_count, cells) = quoting.split_row(lines[index..], known.separator, known.clip_columns)
        start = index + line_count
        found.push(read_row(known, cells else fail misplaced_mark, index + 1))
      } else if read_header(line, kind) is some(first) {
        header = first
      } else {
        found.push(read_plain(line))
      }
    } catch e {
      problems.push(Problem { line: index + 1, message: e.message })
    }
  }

  (found, problems)
}
