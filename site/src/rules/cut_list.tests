import ./frames
import ./helpers { clip, list_problems }

test "a clip can be written in any of the usual ways" {
  line = each(
    "HBR_010 1009 1056",
    "  hbr_010   1009-1056\t",
    "HBR_010 1009 – 1056 48",
    "HBR_010\t1009\t1056\t48\r\n",
    "\u{feff}\"HBR_010\", 1009, 1056,",
    "HBR_010;1009;1056",
    "# Reel 1\r\r,,\rHBR_010 1009 1056",
    "HBR_010, 1009 - 1056",
    "\tHBR_010\t1009\t1056",
    "shot first last\nHBR_010 1009 1056",
    "Shot In Out Frames Notes\nHBR_010 1009 1056",
    "Shot  Name  Cut  In  Out\nHBR_010 Harbor 3 1009 1056",
  )
  expect read_list(line) == Reading { clips: [clip("HBR_010", 1009, 1056)] }
}

test "each bad line is reported by its number" {
  expect list_problems("A 1 2\n\nB 20 10\nC 1\nD 1O 20\nE! 1 2\nF -5 10\nG 1 100000000\n#REF! 1 2")
    == [
      "3: The last frame, 10, comes before the first, 20.",
      "4: Expected a shot, its first frame and its last frame.",
      "5: “1O” isn't a frame number.",
      "6: “E!” isn't a shot code.",
      "7: “-5” isn't a frame number.",
      "8: “100000000” isn't a frame number.",
      "9: “#REF!” isn't a shot code.",
    ]
}

test "a count that leaves out the last frame is caught" {
  expect list_problems("A 1001 1049 48")
    == ["1: 1001–1049 is 49 frames, not 48. Both the first frame and the last are counted."]
}

test "a list that the page writes reads back the same" (listed: [(u8, frames.Span)]) {
  clips = listed.map(((number, range)) => Clip { code: "{number}-A", frames: range })
  expect read_list(write_list(clips)) == Reading { clips }
}

test "a cut list ignores the columns of a delivery sheet" {
  text = each(
    "Shot,Version,In,Out,Status\nHBR_010,x,1009,1104,cbb",
    "Shot,In,Out,Note,Notes,Artist,Artist\nHBR_010,1009,1104,a,b,c,d",
    "Shot In Out Status Artist\nHBR_010 1009 1104 cbb",
  )
  expect read_list(text) == Reading { clips: [clip("HBR_010", 1009, 1104)] }
}
