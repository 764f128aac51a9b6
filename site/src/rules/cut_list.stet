// Reads and writes a cut list, which has a line for each use of a shot, and may have a header.
import ./cuts { Clip }
import ./quoting
import ./row_reader { Problem, Unreadable, not_a, to_clip }

pub data Reading { clips: List<Clip> = [], problems: List<Problem> = [] }

pub fn read_list(text: Str) -> Reading {
  (clips, problems) = row_reader.read_rows(
    text,
    :cut_list,
    (header, cells, _) => header.read_clip(cells),
    read_plain_clip,
  )
  Reading { clips, problems }
}

// Reads "HBR_010 1009 1056" or "HBR_010 1009-1056", either of which may end with a count.
fn read_plain_clip(line: Str) -> Clip {
  separator = quoting.separator_in(line)
  var cells = row_reader.cells_of(line.trim().replace("–", "-"), separator)

  // A tab at the start is only an indent if what follows can't be a frame.
  if separator == :tab and line.starts_with("\t") and cells.first()?.to_int() is not none {
    fail not_a("shot code", "")
  }

  if separator == :spaces and cells.size > 3 and cells[2] == "-" {
    _ = cells.remove(2)
  } else if cells.size >= 2 and cells[1].cut('-') is (first, some(last)) and not first.is_empty() {
    cells = [cells[0], first.trim(), last.trim()] + cells[2..]
  }

  match cells {
    [code, first, last] => to_clip(code, first, last, "")
    [code, first, last, count] => to_clip(code, first, last, count)
    else => fail Unreadable { message: "Expected a shot, its first frame and its last frame." }
  }
}

pub fn write_list(clips: [Clip]) -> Text {
  clips.map(it => "{it.code}  {it.frames.first}  {it.frames.last}").join("\n")
}
