import csv

type Part = letter | mark | comma | line_break

test "a row between commas has the cells that the CSV library finds, or none if it refuses them" (
  parts: [Part],
) {
  pieces: List<Text> = parts.map(it => match it {
    :letter => "a"
    :mark => `"`
    :comma => ","
    :line_break => "\n"
  })

  text = "{each("a,", ",", `"`)}{pieces.join("")}"
  var reader = csv.reader(text, ',')
  expected: List<Text>? = if reader.next() catch _ { false } { reader.row } else { none }
  expect split_outside_quotes(pieces_of(text, '\n'), ',')?.cells == expected
}

test "between tabs, only a cell that's wholly in quotation marks, and has no tab, loses them" {
  expect split_at_every_separator(
    ["12\" rope\t\"hero\" gull\t\"a\tb\"\t\"\"\"b\"\"", "c\"\t", "next"],
    '\t',
  ) == Split { line_count: 2, cells: [`12" rope`, `"hero" gull`, `"a`, `b"`, "\"b\"\nc", ""] }
}
