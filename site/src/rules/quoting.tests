import csv

type Part = letter | mark | comma | line_break

test "a row between commas has the cells that the CSV library finds, or none if it refuses them" (
  parts: [Part],
) {
  pieces: List<Text> = parts.map(it => match it {
    :letter => "a"
    :mark => `"`
    :comma => ","
    :line_break => "\n"
  })

  text = "a,{pieces.join("")}"
  var reader = csv.reader(text, ',')
  expected: List<Text>? = if reader.next() catch _ { false } { reader.row } else { none }
  expect csv_row(pieces_of(text, '\n'), ',')?.cells == expected
}

test "between tabs, only a cell that's wholly in quotation marks, and has no tab, loses them" {
  expect loose_row(["12\" rope\t\"hero\" gull\t\"a\tb\"\t\"\"\"b\"\"", "c\"\t", "next"], '\t')
    == QuotedRow { line_count: 2, cells: [`12" rope`, `"hero" gull`, `"a`, `b"`, "\"b\"\nc", ""] }
}
