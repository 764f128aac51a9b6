// Tries headers, blank cells and comments, through whole cut lists and sheets.
import csv
import ./cut_list { Reading, read_list }
import ./helpers { DrawnClip, between, clip, in_order, list_problems, rows_of, sheet_problems }
import ./sheet { Row }

fn laid_out(cells: [Text], places: [u8; 5], separator: Separator) -> Text {
  between = match separator {
    :tab => "\t"
    :semicolon => ";"
    :comma => ", "
    :spaces => "  "
  }

  in_order(cells, places).join(between)
}

// Headers

test "a header finds its columns in any order, among others" {
  text = each(
    "#,Cut Out,Notes,Shot,cut_in\n1,1056,\"Rain, heavy\",HBR_010,1009",
    "Reel\tShot\tIn\tOut\tDuration\n\tHBR_010\t1009\t1056\t48",
  )
  expect read_list(text) == Reading { clips: [clip("HBR_010", 1009, 1056)] }
}

test "each heading for a shot, a first frame or a last frame is known" {
  (code, first, last) = each(
    ("Shot", "First", "Last"),
    ("Shot Code", "First Frame", "Last Frame"),
    ("shot_name", "IN", "OUT"),
    ("Code", "Cut In", "Cut Out"),
    ("VFX ID", "Start", "End"),
  )
  expect read_list("{last};{first};{code}\n9;5;A") == Reading { clips: [clip("A", 5, 9)] }
}

test "a heading of two words is one column, even where spaces separate the cells" {
  expect read_list("Shot  First Frame  Last Frame  Frames\nA 9 56 48").clips == [clip("A", 9, 56)]
  expect read_list("Shot Cut In Cut Out\nA 1009 1056").clips == [clip("A", 1009, 1056)]
  expect list_problems("Shot In Out Frame Count\nA 1001 1049 48")
    == ["2: 1001–1049 is 49 frames, not 48. Both the first frame and the last are counted."]
}

test "a wrong count is caught under each heading that it can have" {
  heading =
    each("Frames", "Frame Count", "frame_count", "Count", "Duration", "Cut Duration", "Length")
  text = "Shot,{heading},In,Out\nA,48,1001,1049\nB,49,1001,1049\nC,50,1001,1049\nD,,1,2\nE,two,1,2"
  expect read_list(text).clips == [clip("B", 1001, 1049), clip("D", 1, 2)]
  expect list_problems(text) == [
    "2: 1001–1049 is 49 frames, not 48. Both the first frame and the last are counted.",
    "4: 1001–1049 is 49 frames, not 50.",
    "6: “two” isn't a frame count.",
  ]
}

test "above a header each line has its own separator, and below it every line has the header's" {
  text =
    "HBR_010 1009 1104\nHBR_020,1009,1056\nHBR_030;1009;1044\nOut\tIn\tShot\n1070\t1009\tHBR_040"
  reading = read_list(text)
  expect reading.problems == [] and reading.clips.size == 4 and cuts.length(reading.clips) == 242
  expect list_problems("{text}\nSTM_010,1009,1128") == ["6: A shot code is missing."]
}

test "only the first header is passed over" {
  expect read_list("9,Shot,In,Out") == Reading {}
  expect list_problems("9,Shot,In,Out\n9,Shot,In,Out") == ["2: “In” isn't a frame number."]
}

test "a list in any layout gives each line's clip, or a problem if its count is wrong" (
  rows: [DrawnClip],
  separator: Separator,
  order: [u8; 5]?,
  ends_as_windows_does: Bool,
) {
  var lines = List<Text>(), clips = List<Clip>(), wrong = List<Size>()
  if order is some(places) {
    lines.push(laid_out(["Shot", "In", "Out", "Frames", "Notes"], places, separator))
  }

  for row in rows {
    cells = row.cells()
    lines.push(match order {
      some(places) => laid_out(cells + ["7"], places, separator)
      none => laid_out(cells, [0, 1, 2, 3, 4], separator)
    })

    if row.miscount == 0 { clips.push(row.clip()) } else { wrong.push(lines.size) }
  }

  reading = read_list(lines.join(if ends_as_windows_does { "\r\n" } else { "\n" }))
  expect reading.clips == clips
  expect reading.problems.map(it => it.line) == wrong
}

// Cells that are blank or out of place

test "nothing doubtful is guessed at" {
  expect read_list("A 1,001 1,048").clips.is_empty()
  expect list_problems("shot,in,out\nA,1,001,1,048")
    == ["2: There are more cells here than in the header."]
  expect list_problems("shot,in,out\nA,,5\n\"B,1,2")
    == ["2: A frame number is missing.", "3: A quotation mark is out of place."]
  expect list_problems("shot,in,cut in,out")
    == ["1: More than one column could be the first frame."]
}

test "an unquoted 1,009 between commas is two cells" {
  expect read_list("Shot,In,Out,Reel,Note\nA,1,009,1,056") == Reading { clips: [clip("A", 1, 9)] }
}

test "a cell that's blank or stray doesn't move the others into the wrong columns" {
  text = each("Shot Reel In Out Frames\nA      1  48  48", "\t1\t48\t48", "A - 1 48 48")
  expect read_list(text).clips.is_empty() and list_problems(text).size == 1
}

test "between spaces, a blank cell never turns a note into a status or a name" {
  columns = each("Status Note", "Artist Note", "Status Reel", "Artist Reel", "Frames Status")
  expect sheet_problems("Shot Version In Out {columns}\nA 1 5 9 final")
    == ["2: A cell is blank, and spaces don't show which. Use commas or tabs between the cells."]
  expect rows_of("A", "Shot Version In Out {columns}\nA 1 5 9")
    == [Row { line: 2, number: 1, frames: between(5, 9) }]
}

const headings: List<List<Text>> = [
  ["Shot", "Shot Code", "Shot Name", "Code", "VFX ID"],
  ["In", "Cut In", "First", "First Frame", "Start"],
  ["Out", "Cut Out", "Last", "Last Frame", "End"],
  ["Frames", "Frame Count", "Duration", "Cut Duration", "Length"],
  ["Reel", "Take", "Notes", "Scene", "Handles"],
]

type Choice = Int where 0 <= it <= 4

// Every cell is a small number that fits the next column too, so one that slips still reads.
test "a line gives its own clip or a problem, whatever its headings and whichever cell is blank" (
  chosen: [Choice; 5],
  places: [u8; 5],
  separator: Separator,
  first: Choice,
  length: Choice,
  reel: Choice,
) {
  var cells: List<Text> = ["7", "{first}", "{first + length}", "{length + 1}", "{reel}"]
  blank: Int? = each(none, 0, 1, 2, 3, 4)
  if blank is some(at) {
    // Between spaces, a line that lacks a frame can be the same text as one that lacks its notes.
    if at < 3 and separator == :spaces { return }
    cells[at] = ""
  }

  header = laid_out(List.filled_by(5, it => headings[it][chosen[it]]), places, separator)
  reading = read_list("{header}\n{laid_out(cells, places, separator)}")
  if reading.problems.is_empty() {
    expect reading.clips == [clip("7", first, first + length)]
  } else {
    expect blank is some(at) and (at < 3 or separator == :spaces)
  }
}

test "a line with no header gives its own clip or a problem, whichever cell is blank" (
  first: Choice,
  length: Choice,
) {
  var cells: List<Text> = ["A", "{first}", "{first + length}", "{length + 1}"]
  blank = each(0..4)
  cells[blank] = ""

  reading = read_list(cells.join(each("\t", ",", ";")))
  expect reading.clips == if blank == 3 { [clip("A", first, first + length)] } else { [] }
  expect reading.problems.size == Int(blank != 3)
}

// Comments, and what else is passed over

test "a row that looks like a comment is refused, if the page ignores the first column" {
  text = "Take,Shot,In,Out\n# 3,HBR_020,1009,1056\n1,HBR_010,1009,1104"
  expect list_problems(text)
    == ["2: This could be a row or a comment. Remove the “#”, or the whole line."]
  expect read_list(text.replace("# 3", "3"))
    == Reading { clips: [clip("HBR_020", 1009, 1056), clip("HBR_010", 1009, 1104)] }
  expect read_list("# reel 1\nShot,In,Out,Take\n# HBR_020,1009,1056,3\nHBR_010,1009,1104,1")
    == Reading { clips: [clip("HBR_010", 1009, 1104)] }
}

test "a sheet's row that looks like a comment is refused if its first cell could be anything" {
  heading = each("Note", "Artist", "Take")
  expect sheet_problems("{heading},Shot,Version,In,Out\n# 3,A,1,5,9")
    == ["2: This could be a row or a comment. Remove the “#”, or the whole line."]
  expect rows_of("A", "# Friday\nShot,Version,In,Out,{heading}\n# A,1,5,9") == []
}

test "a comment is passed over above a header, and under one whose first column is read" (
  places: [u8; 5],
  separator: Separator,
) {
  header = laid_out(["Shot", "In", "Out", "Frames", "Take"], places, separator)
  row = laid_out(["A", "5", "9", "5", "3"], places, separator)
  reading = read_list("# {row}\n{header}\n# {row}\n{row}")
  expect reading.clips == [clip("A", 5, 9)]
  expect reading.problems.map(it => it.line) == if header.starts_with("Take") { [3] } else { [] }
}

test "a row is a clip or a problem, whatever is in a column that the page ignores" (
  ending: Text,
  places: [u8; 5],
  separator: Separator,
) {
  ignored = each("", "#", "# ", " # ", "// ", "-", "\"", ",", "\t# ") + lines_of(ending).join("")
  header = laid_out(["Shot", "In", "Out", "Frames", "Take"], places, separator)
  reading = read_list("{header}\n{laid_out(["A", "5", "9", "5", ignored], places, separator)}")
  expect reading.clips.size + reading.problems.size == 1
}

// Counts the lines that the CSV library could read as the rest of an earlier line's row.
fn lines_in_notes(lines: [Text]) -> Size {
  var found = Set<Size>()
  for first in 0..lines.size {
    for last in first + 1..lines.size {
      rows = csv.rows(lines[first..last + 1].join("\n"), ',') catch _ { continue }
      if rows.size > 1 { continue }
      for index in first + 1..=last { _ = found.add(index) }
    }
  }

  found.size
}

test "no line is passed over in silence" (endings: [Text]) {
  header = each("", "Shot In Out\n", "Notes,Shot,In,Out,Frames\n")
  lines = endings.map(it => "9{it.replace("\n", "").replace("\r", "")}")
  reading = read_list(header + lines.join("\n"))

  // A drawn line such as "9,Shot,In,Out" is the header, if there isn't one yet.
  is_one_a_header =
    header.is_empty() and lines.any(it => (read_header(it, :cut_list) catch _ { none }) is not none)
  left_out = lines.size - Int(is_one_a_header) - reading.clips.size - reading.problems.size
  expect 0 <= left_out <= if header.has(',') { lines_in_notes(lines) } else { 0 }
}
