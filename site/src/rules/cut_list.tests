import ./helpers { clip }

fn problems_in(text: Str) -> List<Text> {
  read_list(text).problems.map(it => "{it.line}: {it.message}")
}

test "a clip can be written in any of the usual ways" {
  line = each(
    "HBR_010 1009 1056",
    "  hbr_010   1009-1056\t",
    "HBR_010 1009 – 1056 48",
    "HBR_010\t1009\t1056\t48\r\n",
    "\u{feff}\"HBR_010\", 1009, 1056,",
    "HBR_010;1009;1056",
    "# Reel 1\r\r,,\rHBR_010 1009 1056",
    "shot first last\nHBR_010 1009 1056",
  )
  expect read_list(line) == Reading { clips: [clip("HBR_010", 1009, 1056)] }
}

test "a header finds its columns in any order, among others" {
  text = each(
    "#,Cut Out,Notes,Shot,cut_in\n1,1056,\"Rain, heavy\",HBR_010,1009",
    "Reel\tShot\tIn\tOut\tDuration\n\tHBR_010\t1009\t1056\t48",
  )
  expect read_list(text) == Reading { clips: [clip("HBR_010", 1009, 1056)] }
}

test "each bad line is reported by its number" {
  expect problems_in("A 1 2\n\nB 20 10\nC 1\nD 1O 20\nE! 1 2\nF -5 10\nG 1 100000000\n#REF! 1 2")
    == [
      "3: The last frame, 10, comes before the first, 20.",
      "4: Expected a shot, its first frame and its last frame.",
      "5: “1O” isn't a frame number.",
      "6: “E!” isn't a shot code.",
      "7: “-5” isn't a frame number.",
      "8: “100000000” isn't a frame number.",
      "9: “#REF!” isn't a shot code.",
    ]
}

test "a count that leaves out the last frame is caught" {
  expect problems_in("A 1001 1049 48")
    == ["1: 1001–1049 is 49 frames, not 48. Both the first frame and the last are counted."]
}

test "nothing doubtful is guessed at" {
  expect read_list("A 1,001 1,048").clips.is_empty()
  expect problems_in("shot,in,out\nA,1,001,1,048")
    == ["2: There are more cells here than in the header."]
  expect problems_in("shot,in,out\nA,,5\n\"B,1,2")
    == ["2: A frame number is missing.", "3: A quotation mark is out of place."]
  expect problems_in("shot,in,cut in,out") == ["1: More than one column could be the first frame."]
}

test "a list that the page writes reads back the same" (listed: [(u8, frames.Span)]) {
  clips = listed.map(((number, range)) => Clip { code: "{number}-A", frames: range })
  expect read_list(write_list(clips)) == Reading { clips }
}

test "no line is passed over in silence" (endings: [Text]) {
  lines = endings.map(it => "9{it.replace("\n", "").replace("\r", "")}")
  reading = read_list(lines.join("\n"))
  expect reading.clips.size + reading.problems.size == lines.size
}
