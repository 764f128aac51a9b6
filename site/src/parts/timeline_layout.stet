// Lays clips end to end, and pairs the clips of two edits.
import ../rules/cuts { Clip }
import ./scale

const lines_in_a_clip = 3

// `left` and `right` are percentages of the timeline. `repeat` counts the shot's earlier clips.
pub data Block { clip: Clip, repeat: Int, left: F64, right: F64 }

// `length` is the number of frames that fills the timeline.
pub fn blocks(clips: [Clip], length: Int) -> List<Block> {
  var placed = List<Block>(), seen = Map<Text, Int>(), start = 0
  for clip in clips {
    end = start + clip.frames.count()
    repeat = seen.get(clip.code) else 0
    placed.push(Block {
      clip,
      repeat,
      left: scale.percent(start, length),
      right: scale.percent(end, length),
    })

    seen[clip.code] = repeat + 1
    start = end
  }

  placed
}

// Pairs a shot's first clip with its first, its second with its second, and so on.
pub fn pairs(before: [Block], after: [Block]) -> List<(Block, Block)> {
  earlier = Map.of(before, it => ((it.clip.code, it.repeat), it))
  after.filter_map(it => (try earlier.get((it.clip.code, it.repeat)), it))
}

// Returns an SVG path from one block's lower edge to the other's upper edge, in a box 10 high.
pub fn ribbon(top: Block, bottom: Block) -> Text {
  down = "M{top.left} 0C{top.left} 5 {bottom.left} 5 {bottom.left} 10"
  up = "H{bottom.right}C{bottom.right} 5 {top.right} 5 {top.right} 0Z"
  down + up
}

// Breaks a code at its underscores and after its hyphens, into no more lines than a clip can hold.
pub fn label_lines(code: Str) -> List<Text> {
  parts = code.replace("_", " ").replace("-", "- ").words().list().map(it => Text(it))
  if parts.is_empty() { return [] }
  parts.chunks(parts.size.ceil_div(lines_in_a_clip)).map(it => it.join(" ").replace("- ", "-"))
}
