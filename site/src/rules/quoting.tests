// Tries the rule on quotation marks, mostly through whole cut lists and sheets.
import csv
import ./cut_list { Reading, read_list }
import ./cuts { Clip }
import ./helpers { DrawnClip, between, clip, in_order, list_problems, rows_of, sheet_problems }
import ./sheet { Row, read_sheet }
import ./shots { VersionNumber }

// The two ways of reading quotation marks

type Part = letter | mark | comma | line_break

test "a row between commas has the cells that the CSV library finds, or none if it refuses them" (
  parts: [Part],
) {
  pieces: List<Text> = parts.map(it => match it {
    :letter => "a"
    :mark => `"`
    :comma => ","
    :line_break => "\n"
  })

  text = "{each("a,", ",", `"`)}{pieces.join("")}"
  var reader = csv.reader(text, ',')
  expected: List<Text>? = if reader.next() catch _ { false } { reader.row } else { none }
  expect split_outside_quotes(pieces_of(text, '\n'), ',')?.cells == expected
}

test "between tabs, only a cell that's wholly in quotation marks, and has no tab, loses them" {
  expect split_at_every_separator(
    ["12\" rope\t\"hero\" gull\t\"a\tb\"\t\"\"\"b\"\"", "c\"\t", "next"],
    '\t',
  ) == Split { line_count: 2, cells: [`12" rope`, `"hero" gull`, `"a`, `b"`, "\"b\"\nc", ""] }
}

// Where a cell can be quoted

test "a header, or a line with none above it, can have quoted cells unless tabs separate them" {
  all_quoted = "\"Shot\",\"In\",\"Out\"\n\"HBR_020\",\"1009\",\"1056\""
  text =
    each(all_quoted, `"HBR_020";"1009";"1056"`, "Shot\tIn\tOut\n\"HBR_020\"\t\"1009\"\t\"1056\"")
  expect read_list(text) == Reading { clips: [clip("HBR_020", 1009, 1056)] }
  expect list_problems(all_quoted.replace(",", "\t"))
    == [`1: “"Shot"” isn't a shot code.`, `2: “"HBR_020"” isn't a shot code.`]
}

test "a quoted cell ends with its line where there's no header, or spaces separate the cells" {
  expect list_problems("A,5,9,\"\n\"").size == 2
  expect list_problems("Shot In Out Note\nA 5 9 \"add\nsmoke\"")
    == ["3: “smoke\"” isn't a shot code."]
}

test "a quotation mark in a comment opens no cell" {
  expect read_list("Shot,In,Out,Note\n# B,5,9,\"wide\nA,5,9,ok")
    == Reading { clips: [clip("A", 5, 9)] }
}

// Notes that are written as a spreadsheet writes them

test "a quoted note can have line breaks, and later lines keep their numbers" {
  separator = each(",", "\t", ";")
  text = """
    Shot,Note,In,Out
    HBR_010,"add smoke

    # 2 is the ""hero"" gull",1009,1104
    HBR_020,ok,1009,1056
    """
  expect read_list(text.replace(",", separator))
    == Reading { clips: [clip("HBR_010", 1009, 1104), clip("HBR_020", 1009, 1056)] }
  expect list_problems("{text}\nHBR_030,ok,1009,10x4".replace(",", separator))
    == ["6: “10x4” isn't a frame number."]
}

test "a line inside a quoted cell belongs to the row before it" {
  expect list_problems("Notes,Shot,In,Out,Frames\n9,\"\n9\"") == ["2: A frame number is missing."]
}

test "a note is read in any column, even where its last line has cells that could be a row's" {
  text = each(
    "Note,Shot,In,Out\n\"add smoke fire\ngull\",A,5,9",
    "Shot,Note,In,Out,Frames\nA,\"add smoke\ngull\",5,9,5",
    "Reel,Note,Shot,In,Out,Frames\n1,\"add smoke\ngull\",A,5,9,5",
    "Note,Shot,In,Out,Reply\n\"add\nsmoke\",A,5,9,\"will\n# 2 do\"",
  )
  expect read_list(text.replace(",", each(",", "\t", ";"))) == Reading { clips: [clip("A", 5, 9)] }
}

test "a note can hold a comma or a semicolon that separates the cells, but not a tab" {
  text = "Note,Shot,In,Out\n\"add smoke, fire\ngull\",A,5,9"
  expect read_list(text.replace(",", each(",", ";"))) == Reading { clips: [clip("A", 5, 9)] }
  expect list_problems(text.replace(",", "\t")) == ["2: A frame number is missing."]
}

test "a note with no separator is one cell, even in or after a row that's refused" {
  expect list_problems(
    "Shot,In,Out,Note,X\nA,5,9,12\" rope,\"add\nsmoke\"\nB,5,9,\"wide\nC,5,9,\"a\nb\""
  ) == ["2: A quotation mark is out of place.", "4: A quotation mark is out of place."]
}

test "the cells after a note aren't taken for a row because one falls under a frame" {
  text = "Artist,Out,Shot,Status,Note,In,Version\nKofi,9,A,retake,\"add\nsmoke\",5,v001"
  expect rows_of("A", text).map(it => it.note) == ["add\nsmoke"]
}

// A line of a note can only be taken for a row if some of its parts could be a shot or a frame.
table NotePart | typed: Str    | could_be_a_cell: Bool {
  words        | "add smoke"   | false
  word         | "sky"         | true
  number       | "7"           | true
  space        | " "           | false
  line_break   | "\n"          | false
  comment      | "\n# 2 gulls" | false
  mark         | "\""          | false
  separator    | ","           | false
}

// Between tabs, a note can't hold the separator, so it keeps its commas.
fn note_of(parts: [NotePart], separator: Str) -> Text {
  note = parts.map(it => it.typed).join("")
  if separator == "\t" { note } else { note.replace(",", separator) }
}

fn quoted(cell: Str) -> Text { "\"{cell.replace(`"`, `""`)}\"" }

test "a spreadsheet's rows are read whatever their notes hold, and keep their line numbers" (
  rows: [(DrawnClip, List<NotePart>)],
  places: [u8; 5],
  is_all_quoted: Bool,
) {
  separator = each(",", "\t", ";")
  var text = in_order(["Shot", "In", "Out", "Frames", "Notes"], places).join(separator)
  var clips = List<Clip>(), wrong = List<Size>()
  for (row, parts) in rows {
    if row.miscount == 0 { clips.push(row.clip()) } else { wrong.push(text.lines().size + 1) }

    var cells = row.cells()
    if is_all_quoted { cells = cells.map(it => quoted(it)) }
    cells.push(quoted(note_of(parts.filter(it => not it.could_be_a_cell), separator)))
    text.add("\n{in_order(cells, places).join(separator)}")
  }

  reading = read_list(text)
  expect reading.clips == clips
  expect reading.problems.map(it => it.line) == wrong
}

// What a column that the page ignores may hold, with "," for the separator. Most of these could be
// a shot, a version or a frame.
table Spare | typed: Str {
  word      | "retake"
  low       | "8"
  high      | "64"
  blank     | ""
  two_lines | "\"B\n7\""
  divided   | "\"B,7\""
}

test "a row means the same wherever its note's lines break, whatever its other columns hold" (
  drawn: [(List<NotePart>, [Spare; 4])],
  places: [u8; 10],
) {
  separator = each("\t", ",", ";")
  headings: List<Text> = ["Shot", "Version", "In", "Out", "Status", "Note", "W", "X", "Y", "Z"]
  var text = in_order(headings, places).join(separator)
  var expected = List<Row>(), doubtful = List<Size>()
  for at, (parts, spares) in drawn {
    note = note_of(parts, separator)
    line = text.lines().size + 1
    number = VersionNumber.of(at) else return
    expected.push(Row { line, number, frames: between(5, 9), review: :rejected, note: note.trim() })
    if note.contains(separator) and note.has('\n') { doubtful.push(line) }

    var cells: List<Text> = ["A", "{at}", "5", "9", "retake", quoted(note)]

    // A cell can't hold a tab.
    inner: Str = if separator == "\t" { " " } else { separator }
    cells += spares.map(it => it.typed.replace(",", inner))
    text.add("\n{in_order(cells, places).join(separator)}")
  }

  // Only a note that has both a separator and a line break may have its row refused.
  (reading, list) = (read_sheet(text), read_list(text))
  if reading.problems.first() is some(problem) {
    expect doubtful.has(problem.line) and list.problems.first() == problem
  } else {
    expect (reading.sheet.rows.get("A") else []) == expected
    expect list == Reading { clips: expected.map(_ => clip("A", 5, 9)) }
  }
}

// Stray quotation marks

test "two stray quotation marks don't make a note of the row between them" {
  text = "Shot,In,Out,Note\nHBR_010,1009,1104,\"wide gap\nHBR_020,1009,1056,rope 12\""
  expect list_problems(text)
    == ["2: A quotation mark is out of place.", "3: A quotation mark is out of place."]
  expect read_list(text.replace(",", "\t"))
    == Reading { clips: [clip("HBR_010", 1009, 1104), clip("HBR_020", 1009, 1056)] }
}

test "a quoted cell that would swallow a row has each of its lines judged alone" {
  text = each(
    "Shot,In,Out,Note\nA,5,9,\"wide\nB,5,9\"",
    "Shot,In,Out,Note\nA,5,9,\"wide\nA,9,5,rope 12\"",
    "Shot,Note,In,Out\nA,\"wide\nB,rope 12\",5,9",
    "Note,Shot,In,Out\n\"wide,A,5,9x\nrope 12\",B,5,9",
    "Note,Shot,In,Out\n\"wide,A,5,9\nrope 12\",\"A\",1,2",
    "Reel,Note,Shot,In,Out\n1,\"wide,A,5,9\nrope 12\",B,5,9",
  )
  expect list_problems(text)
    == ["2: A quotation mark is out of place.", "3: A quotation mark is out of place."]
}

test "the lines of a cell that never closes are judged alone" {
  text = "Shot,In,Out,Note\nA,5,9,\"wide\n\n# a comment\nB,5,9,ok\nsmoke"
  expect list_problems(text)
    == ["2: A quotation mark is out of place.", "6: A frame number is missing."]
  expect read_list(text.replace(",", "\t")).clips == [clip("A", 5, 9), clip("B", 5, 9)]
}

test "a line of a note is taken for a row if it has a shot code and a frame, and not with less" {
  text = "Shot,In,Out,Note\nA,5,9,\"add\nLINE\nthanks\""
  expect list_problems(text.replace("LINE", "smoke, 2, please"))[1]
    == "3: “please” isn't a frame number."
  expect read_list(text.replace("LINE", each("B,5x,9x", "B 2,5,9")))
    == Reading { clips: [clip("A", 5, 9)] }
}

test "the spare columns after a note are taken for a row only if the note has a separator" {
  text = "Take,Shot,In,Out,Note,X,Y,Z\n1,A,5,9,\"wide\n2\",B,5,9x"
  expect list_problems(text.replace("wide", "wide,gap")).size == 2
  expect read_list(text) == Reading { clips: [clip("A", 5, 9)] }
}

test "two ditto marks between tabs don't hide a row that has one mistyped frame" {
  text = "Shot\tVersion\tIn\tOut\tNote\nA\t1\t5\t9\t\"\nB\t1\t5\t9x\t\""
  expect sheet_problems(text) == ["3: “9x” isn't a frame number."]
}

test "two ditto marks between tabs don't hide a row whose code is mistyped" {
  text = "Shot\tVersion\tIn\tOut\tNote\nTWR_020\t1\t1001\t1070\t\"\nHBR 030\t2\t1001\t1052\t\""
  expect sheet_problems(text) == ["3: “HBR 030” isn't a shot code."]
}

table Stray | note: Str {
  plain     | "ok"
  opening   | `"wide gap`
  closing   | `rope 12"`
  ditto     | `"`
  doubled   | `a "" b`
  tripled   | `"""`
  leading   | `"hero" gull`
}

test "stray quotation marks never hide a row, and between tabs they don't stop the list" (
  strays: [Stray],
  places: [u8; 5],
) {
  separator = each(",", "\t", ";")
  var lines: List<Text> = [
    in_order(["Shot", "In", "Out", "Frames", "Notes"], places).join(separator),
  ]
  for at, stray in strays {
    lines.push(in_order(["S{at}", "5", "9", "5", stray.note], places).join(separator))
  }

  reading = read_list(lines.join("\n"))
  if reading.problems.is_empty() {
    expect reading.clips == List.filled_by(strays.size, it => clip("S{it}", 5, 9))
  } else {
    expect separator != "\t" and strays.any(it => it != :plain)
  }
}

test "stray quotation marks don't hide a row that has one mistyped frame" (
  strays: [Stray],
  mistyped: u8,
  places: [u8; 5],
) {
  if strays.is_empty() { return }
  separator = each(",", "\t", ";")
  (first, last) = each(("5x", "9"), ("5", "9x"), ("5", ""))
  at_fault = Int(mistyped) % strays.size
  var lines: List<Text> = [
    in_order(["Shot", "In", "Out", "Frames", "Notes"], places).join(separator),
  ]
  for at, stray in strays {
    var cells: List<Text> = ["S{at}", "5", "9", "5", stray.note]
    if at == at_fault { (cells[1], cells[2]) = (first, last) }
    lines.push(in_order(cells, places).join(separator))
  }

  expect read_list(lines.join("\n")).problems.any(it => it.line == at_fault + 2)
}

test "between tabs, a stray quotation mark is a character of its own cell, and hides nothing" (
  drawn: [(Stray, Stray, Bool)],
  places: [u8; 7],
) {
  headings: List<Text> = ["Shot", "Version", "In", "Out", "Status", "Artist", "Note"]

  // The reel keeps one row's last mark from making a quoted cell with the next row's first.
  var text = "Reel\t{in_order(headings, places).join("\t")}"
  var expected = List<Row>(), mistyped = List<Size>()
  for at, (first, second, is_mistyped) in drawn {
    (line, artist, note) = (at + 2, first.note, second.note)
    number = VersionNumber.of(at) else return
    if is_mistyped {
      mistyped.push(line)
    } else {
      expected.push(Row { line, number, frames: between(5, 9), review: :rejected, artist, note })
    }

    cells: List<Text> = [
      if is_mistyped { "A 1" } else { "A" },
      "{at}",
      "5",
      "9",
      "retake",
      artist,
      note,
    ]
    text.add("\n1\t{in_order(cells, places).join("\t")}")
  }

  reading = read_sheet(text)
  expect (reading.sheet.rows.get("A") else []) == expected
  expect reading.problems.map(it => it.line) == mistyped
}
