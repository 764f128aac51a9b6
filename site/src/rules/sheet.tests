import ./helpers { Small, between, in_order, rows_of, sheet_problems }

test "a row can be written in any of the usual ways" {
  text = each(
    "Shot,Version,First,Last,Status\na,v012,5,9,Final",
    "STATUS;VERSION;Cut Out;Cut In;Shot;Frames;Reel\napproved;V12;9;5;A;5;x",
    "Shot Version Cut In Cut Out Status\nA 12 5 9 APPROVED",
    "Shot\tVersion\tIn\tOut\tStatus\tArtist\tNotes\nA\t12\t5\t9\tfinal\t \t",
  )
  expect rows_of("A", text)
    == [Row { line: 2, number: 12, frames: between(5, 9), review: :approved }]
}

test "each bad row is reported at its line" {
  text = """
    Shot,Version,In,Out,Frames,Status
    A,1,5,9,5,
    A,2,5,9,4,
    A,3,5,9,5,cbb
    A,v2b,5,9,5,
    a,v001,5,9,5,
    A,,5,9,5,
    A,10000,5,9,5,
    B,1,5,9,5,
    A,1,1,2,2,final
    """
  expect sheet_problems(text) == [
    "3: 5–9 is 5 frames, not 4. Both the first frame and the last are counted.",
    "4: “cbb” isn't a status. Use approved, final, rejected, retake or pending.",
    "5: “v2b” isn't a version from 0 to 9999.",
    "6: A v001 is already on line 2.",
    "7: A version from 0 to 9999 is missing.",
    "8: “10000” isn't a version from 0 to 9999.",
    "10: A v001 is already on line 2.",
  ]
}

test "a sheet needs one column for the shot, each frame and the version" {
  text = each("TWR_020 1 1001 1070", "A 5 9", "Shot,In,Out", "Shot,Version,In", "Version,In,Out")
  expect sheet_problems(text)
    == ["1: A sheet needs a header above its rows, such as Shot, Version, In, Out."]
  expect sheet_problems("Shot,Version,In,Out,Note,Notes")
    == ["1: More than one column could be the note."]
}

table Status | typed: Str | review: Review {
  approved   | "approved" | :approved
  final      | "FINAL"    | :approved
  rejected   | "Rejected" | :rejected
  retake     | "retake"   | :rejected
  pending    | "pending"  | :pending
  blank      | ""         | :pending
}

data Drawn { is_a: Bool, number: Small, from: Small, to: Small, status: Status, has_more: Bool }

test "a sheet in any layout gives each row, or a problem if it's the second for its version" (
  drawn: [Drawn],
  places: [u8; 7],
) {
  separator = each(",", "\t", ";")
  headings: List<Text> = ["Shot", "Version", "In", "Out", "Status", "Artist", "Note"]
  var text = in_order(headings, places).join(separator)
  var expected = Map<Text, List<Row>>(), repeats = List<Size>()
  for it in drawn {
    code: Text = if it.is_a { "A" } else { "B" }
    var row = Row {
      line: text.lines().size + 1,
      number: it.number,
      frames: between(it.from, it.to),
      review: it.status.review,
    }

    if it.has_more {
      (row.artist, row.note) = ("Kofi Mensah", "add smoke\n\n# 2 gulls")
    }

    edit own = expected.get_or_insert(code, [])
    if own.any(other => other.number == row.number) {
      repeats.push(row.line)
    } else {
      own.push(row)
    }

    own.sort_by(other => other.number)

    cells: List<Text> = [
      code.lower_ascii(),
      version_name(row.number),
      "{row.frames.first}",
      "{row.frames.last}",
      it.status.typed,
      row.artist else "",
      "\"{row.note}\"",
    ]
    text.add("\n{in_order(cells, places).join(separator)}")
  }

  reading = read_sheet(text)
  expect reading.sheet.rows == expected
  expect reading.problems.map(it => it.line) == repeats
}
