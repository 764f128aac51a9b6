// Finds the cells of one row of a spreadsheet, whose quoted cells may have line breaks.

// `cells` is none if a quotation mark is out of place, or a cell is never closed.
pub data QuotedRow { line_count: Size, cells: List<Text>? }

// What a piece of a quoted cell does to that cell.
type Ending = stays_open | closes | goes_past_its_mark

fn ending_of(piece: Str) -> Ending {
  unpaired = piece.replace(`""`, "")
  after_mark = unpaired.cut('"').1 else return :stays_open
  if after_mark.is_empty() { :closes } else { :goes_past_its_mark }
}

// Reads the row that begins on the first of these lines. Between tabs, a spreadsheet quotes a cell
// only when it has to, so there a cell such as `12" rope` or `"hero" gull` is plain text.
pub fn first_row(lines: [Text], separator: Ascii) -> QuotedRow {
  var cells = List<Text>(), is_open = false
  for index, line in lines {
    broken = QuotedRow { line_count: index + 1, cells: none }
    for at, piece in line.split(separator).list() {
      var quoted = piece
      if is_open {
        cells[cells.size - 1].push(if at == 0 { '\n' } else { separator })
      } else if piece.strip_prefix(`"`) is some(rest) and ending_of(rest) != :goes_past_its_mark {
        cells.push("")
        quoted = rest
      } else {
        if piece.has('"') and separator != '\t' { return broken }
        cells.push(piece)
        continue
      }

      ending = ending_of(quoted)
      if ending == :goes_past_its_mark { return broken }
      is_open = ending == :stays_open
      text = if is_open { quoted } else { quoted[..quoted.size - 1] }
      cells[cells.size - 1].add(text.replace(`""`, `"`))
    }

    if not is_open { return QuotedRow { line_count: index + 1, cells } }
  }

  QuotedRow { line_count: lines.size, cells: none }
}
