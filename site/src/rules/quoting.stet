// Finds the cells of one row of a spreadsheet, whose quoted cells may have line breaks.

pub data QuotedRow { line_count: Size, cells: List<Text> }

// What a piece of a quoted cell does to that cell.
type Ending = stays_open | closes | goes_past_its_mark

fn ending_of(piece: Str) -> Ending {
  unpaired = piece.replace(`""`, "")
  after_mark = unpaired.cut('"').1 else return :stays_open
  if after_mark.is_empty() { :closes } else { :goes_past_its_mark }
}

// Reads the row that begins on the first of these lines, and ends a cell at every separator. So a
// quoted cell can hold line breaks but no separator, and any other quotation mark is a character.
pub fn loose_row(lines: [Text], separator: Ascii) -> QuotedRow {
  var pieces = pieces_of(lines[0], separator), line_count = 1
  while lines_to_close(pieces[pieces.size - 1], lines[line_count..], separator) is some(more) {
    opening = pieces.remove(pieces.size - 1)
    pieces += pieces_of("{opening}\n{lines[line_count..line_count + more].join("\n")}", separator)
    line_count += more
  }

  QuotedRow { line_count, cells: pieces.map(it => unquoted(it)) }
}

fn pieces_of(text: Str, separator: Ascii) -> List<Text> {
  text.split(separator).list().map(it => Text(it))
}

// Returns none unless the piece opens a cell that a later line closes before any separator.
fn lines_to_close(piece: Str, later: [Text], separator: Ascii) -> Size? {
  if ending_of(try piece.strip_prefix(`"`)) != :stays_open { return none }
  for index, line in later {
    (first, others) = line.cut(separator)
    ending = ending_of(first)
    if ending == :closes { return index + 1 }
    if ending == :goes_past_its_mark or others is not none { return none }
  }

  none
}

fn unquoted(piece: Str) -> Text {
  rest = piece.strip_prefix(`"`) else return piece
  if ending_of(rest) == :closes { rest[..rest.size - 1].replace(`""`, `"`) } else { piece }
}

// Reads the same row with quoted cells that can hold separators too. Returns none if a quotation
// mark is out of place, or a cell is never closed.
pub fn csv_row(lines: [Text], separator: Ascii) -> QuotedRow? {
  var cells = List<Text>(), is_open = false
  for index, line in lines {
    for at, piece in line.split(separator).list() {
      var quoted = piece
      if is_open {
        cells[cells.size - 1].push(if at == 0 { '\n' } else { separator })
      } else if piece.strip_prefix(`"`) is some(rest) {
        cells.push("")
        quoted = rest
      } else {
        if piece.has('"') { return none }
        cells.push(piece)
        continue
      }

      ending = ending_of(quoted)
      if ending == :goes_past_its_mark { return none }
      is_open = ending == :stays_open
      text = if is_open { quoted } else { quoted[..quoted.size - 1] }
      cells[cells.size - 1].add(text.replace(`""`, `"`))
    }

    if not is_open { return QuotedRow { line_count: index + 1, cells } }
  }

  none
}
