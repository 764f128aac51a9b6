import csv
import ./cut_list { read_list }

// Counts the lines that the CSV library could read as the rest of an earlier line's row.
fn lines_in_notes(lines: [Text]) -> Size {
  var found = Set<Size>()
  for first in 0..lines.size {
    for last in first + 1..lines.size {
      rows = csv.rows(lines[first..last + 1].join("\n"), ',') catch _ { continue }
      if rows.size > 1 { continue }
      for index in first + 1..=last { _ = found.add(index) }
    }
  }

  found.size
}

test "no line is passed over in silence" (endings: [Text]) {
  header = each("", "Shot In Out\n", "Notes,Shot,In,Out,Frames\n")
  lines = endings.map(it => "9{it.replace("\n", "").replace("\r", "")}")
  reading = read_list(header + lines.join("\n"))

  // A drawn line such as "9,Shot,In,Out" is the header, if there isn't one yet.
  is_one_a_header =
    header.is_empty() and lines.any(it => (read_header(it, :cut_list) catch _ { none }) is not none)
  left_out = lines.size - Int(is_one_a_header) - reading.clips.size - reading.problems.size
  expect 0 <= left_out <= if header.has(',') { lines_in_notes(lines) } else { 0 }
}
