// Splits pasted lines into cells. All of README.md's rule on quotation marks is here.
//
// `split_line` is for the header and the lines above it, and `split_row` is for the rows below it.
// Both are made from two ways of reading quotation marks:
//
// - `split_at_every_separator` finds only the quoted cells that have no separator inside. Those are
//   never in doubt, so it never refuses a row.
// - `split_outside_quotes` also finds those that have one, as CSV does, and refuses any other mark.
import unicode
import ./shots

pub table Separator | mark: Ascii? {
  tab               | '\t'
  semicolon         | ';'
  comma             | ','
  spaces            | none
}

// The positions at which a header has the shot and its two frames.
pub data ClipColumns { code: Size, first: Size, last: Size }

data Split { line_count: Size, cells: List<Text> }

pub fn separator_in(line: Str) -> Separator {
  if line.trim().has('\t') { return :tab }
  if line.has(';') { :semicolon } else if line.has(',') { :comma } else { :spaces }
}

// Returns the cells of a header, or of a line that has none above it, or none if a quotation mark
// is out of place. A cell can be quoted only between commas or semicolons, and ends with its line.
pub fn split_line(line: Str, separator: Separator) -> List<Text>? {
  mark = separator.mark else return words_of(line)
  if separator == :tab { return tidied(pieces_of(line, mark)) }
  row = try split_outside_quotes([line], mark)
  tidied(row.cells)
}

// Reads the row that begins on the first of these lines, below a header. Returns how many lines it
// takes, and its cells, which are none if a quotation mark is out of place.
pub fn split_row(lines: [Text], separator: Separator, columns: ClipColumns) -> (Size, List<Text>?) {
  // Between spaces, nothing is quoted.
  mark = separator.mark else return (1, words_of(lines[0]))

  // A quoted cell with no separator inside is always one cell. Between tabs, it's the only kind.
  certain = split_at_every_separator(lines, mark)
  if separator == :tab { return (certain.line_count, tidied(certain.cells)) }

  // Between commas or semicolons, a cell can hold the separator too. If it has a line break as
  // well, its marks may be strays. A refused row takes only the lines that are beyond doubt.
  refused: (Size, List<Text>?) = (certain.line_count, none)
  row = split_outside_quotes(lines, mark) else return refused
  if row.line_count > certain.line_count
      and may_hide_a_row(lines[..row.line_count], row.cells, mark, columns) {
    return refused
  }

  (row.line_count, tidied(row.cells))
}

fn words_of(line: Str) -> List<Text> { tidied(line.words().list().map(it => Text(it))) }

fn pieces_of(text: Str, separator: Ascii) -> List<Text> {
  text.split(separator).list().map(it => Text(it))
}

fn tidied(cells: [Text]) -> List<Text> {
  var trimmed = cells.map(it => Text(unicode.trim(it)))
  while trimmed.last() == "" { _ = trimmed.pop() }

  trimmed
}

// The two ways of reading quotation marks

// What a piece of a quoted cell does to that cell.
type Ending = stays_open | closes | goes_past_its_mark

// A doubled mark is part of the cell's text, so it's the first single one that counts.
fn ending_of(piece: Str) -> Ending {
  var rest = piece
  while rest.cut('"').1 is some(after_mark) {
    if after_mark.is_empty() { return :closes }
    rest = after_mark.strip_prefix(`"`) else return :goes_past_its_mark
  }

  :stays_open
}

// Few cells have a mark inside, and looking for one is quicker than replacing none.
fn undoubled(text: Str) -> Text {
  if text.has('"') { text.replace(`""`, `"`) } else { text }
}

// Reads the row that begins on the first of these lines. A quoted cell can hold line breaks but no
// separator, and any other quotation mark is a character.
fn split_at_every_separator(lines: [Text], separator: Ascii) -> Split {
  var pieces = pieces_of(lines[0], separator), line_count = 1
  while lines_to_close(pieces[pieces.size - 1], lines[line_count..], separator) is some(more) {
    opening = pieces.remove(pieces.size - 1)
    pieces += pieces_of("{opening}\n{lines[line_count..line_count + more].join("\n")}", separator)
    line_count += more
  }

  Split { line_count, cells: pieces.map(it => unquoted(it)) }
}

// Returns none unless the piece opens a cell that a later line closes before any separator.
fn lines_to_close(piece: Str, later: [Text], separator: Ascii) -> Size? {
  if ending_of(try piece.strip_prefix(`"`)) != :stays_open { return none }
  for index, line in later {
    (first, others) = line.cut(separator)
    ending = ending_of(first)
    if ending == :closes { return index + 1 }
    if ending == :goes_past_its_mark or others is not none { return none }
  }

  none
}

fn unquoted(piece: Str) -> Text {
  rest = piece.strip_prefix(`"`) else return piece
  if ending_of(rest) == :closes { undoubled(rest[..rest.size - 1]) } else { piece }
}

// Reads the same row with quoted cells that can hold separators too. Returns none if a quotation
// mark is out of place, or a cell is never closed.
fn split_outside_quotes(lines: [Text], separator: Ascii) -> Split? {
  var cells = List<Text>(), is_open = false
  for index, line in lines {
    for at, piece in line.split(separator).list() {
      var quoted = piece
      if is_open {
        cells[cells.size - 1].push(if at == 0 { '\n' } else { separator })
      } else if piece.strip_prefix(`"`) is some(rest) {
        cells.push("")
        quoted = rest
      } else {
        if piece.has('"') { return none }
        cells.push(piece)
        continue
      }

      ending = ending_of(quoted)
      if ending == :goes_past_its_mark { return none }
      is_open = ending == :stays_open
      text = if is_open { quoted } else { quoted[..quoted.size - 1] }
      cells[cells.size - 1].add(undoubled(text))
    }

    if not is_open { return Split { line_count: index + 1, cells } }
  }

  none
}

// Whether a quoted cell may hide a row

// Two stray quotation marks would make a note of the rows between them. `cells` is what these
// lines give as one row.
fn may_hide_a_row(lines: [Text], cells: [Text], separator: Ascii, columns: ClipColumns) -> Bool {
  inner_lines = cells.flat_map(it => pieces_of(it, '\n')[1..])
  if inner_lines.any(line => rows_if_stray([line], separator).any(it => columns.fit(it))) {
    return true
  }

  // A note can come before some of its row's cells, which are then on the line that it ends on.
  // That line is no second row if its shot is kept, and the two lines have too little for two rows.
  rows = rows_if_stray(lines, separator)
  kept = tidied(cells)
  for index, own in rows {
    if not columns.fit(own) { continue }
    if not kept.has(own[columns.code]) { return true }
    if index > 0 and could_be_two_rows(rows[0], own, columns) { return true }
  }

  false
}

// Returns the rows that these lines make if any marks around a separator are strays.
fn rows_if_stray(lines: [Text], separator: Ascii) -> List<List<Text>> {
  var rows = List<List<Text>>(), start = 0
  while start < lines.size {
    row = split_at_every_separator(lines[start..], separator)
    rows.push(tidied(row.cells))
    start += row.line_count
  }

  rows
}

// The cells after a note's closing mark are shifted to the left, so one may look like a frame by
// chance. They only count as a row if they reach the other frame's column too.
fn could_be_two_rows(opening: [Text], later: [Text], columns: ClipColumns) -> Bool {
  later.size > max(columns.first, columns.last)
    and (columns.fit(opening) or columns.frames_in(opening) + columns.frames_in(later) > 2)
}

// Whether these cells have a shot code and a frame in their columns. One frame is enough, since the
// other may be mistyped.
fn ClipColumns.fit(self, cells: [Text]) -> Bool {
  cells.get(@code) is some(code) and shots.read_code(code) is not none and @frames_in(cells) > 0
}

fn ClipColumns.frames_in(self, cells: [Text]) -> Int {
  [@first, @last].count(it => cells.get(it)?.to_int() is not none)
}
