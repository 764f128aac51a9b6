// A cut, such as the feature or a trailer, and the frames that it uses.
import json { Json }
import time
import ./frames { Span }

// One use of a shot. A cut may use the same shot several times.
pub data Clip { code: Text, frames: Span }

// A summary of one list that was applied to a cut. Each shot's history has the details.
pub data Edit { label: Text, day: time.Date, length: Int, extensions: Int, drops: Int }

// `clips` is the latest list, in the order of the film.
pub data Cut { name: Text, is_active: Bool = true, clips: List<Clip> = [], edits: List<Edit> = [] }
pub Cut is Json

// A frame that's shown twice counts twice here.
pub fn length(clips: [Clip]) -> Int {
  claim result == clips.sum(it => range_list(it.frames.first, it.frames.last + 1).size)

  clips.sum(it => it.frames.count())
}

pub fn Cut.frames_of(self, code: Str) -> List<Span> {
  claim result.is_empty() == not @uses(code)

  @clips.filter(it => it.code == code).map(it => it.frames)
}

// This is what the rules mean by a frame that's "now used".
pub spec fn is_used(cuts: [Cut], code: Str, frame: Int) -> Bool {
  any cut in cuts {
    cut.is_active and any clip in cut.clips {
      clip.code == code and clip.frames.first <= frame <= clip.frames.last
    }
  }
}

pub spec fn is_in_use(cuts: [Cut], code: Str) -> Bool {
  any cut in cuts {
    cut.is_active and any clip in cut.clips { clip.code == code }
  }
}

// Returns each range of a shot that an active cut uses. They may overlap.
pub fn used_frames(cuts: [Cut], code: Str) -> List<Span> {
  claim every range: Span {
    result.has(range) == any cut in cuts {
      cut.is_active and any clip in cut.clips { clip.code == code and clip.frames == range }
    }
  }

  claim every frame: Int { frames.includes(result, frame) == is_used(cuts, code, frame) }
  claim result.is_empty() == not is_in_use(cuts, code)

  cuts.filter(it => it.is_active).flat_map(it => it.frames_of(code))
}

// Returns one small cut that uses a shot just as all of these do. The rules ask about each shot
// many times, and this saves going through thousands of other clips each time.
pub fn narrowed(cuts: [Cut], code: Str) -> List<Cut> {
  claim every frame: Int { is_used(result, code, frame) == is_used(cuts, code, frame) }
  claim is_in_use(result, code) == is_in_use(cuts, code)

  [Cut { name: "", clips: used_frames(cuts, code).map(it => Clip { code, frames: it }) }]
}

pub fn Cut.uses(self, code: Str) -> Bool { @clips.any(it => it.code == code) }

// Returns the names of the active cuts that use a shot.
pub fn names_using(cuts: [Cut], code: Str) -> List<Text> {
  cuts.filter(it => it.is_active and it.uses(code)).map(it => it.name)
}

// Returns the codes of the shots that would be dropped if this cut were retired.
pub fn used_only_by(cuts: [Cut], index: Size) -> List<Text> {
  claim every code: Text {
    result.has(code)
      == (cuts[index].clips.any(it => it.code == code) and not any i, cut in cuts {
        i != index and cut.is_active and cut.clips.any(it => it.code == code)
      })
  }

  // The question counts these, so a shot that the cut uses twice is here once.
  claim result.all_distinct(it => it)

  others = cuts[..index] + cuts[index + 1..]
  var codes = List<Text>()
  for code in Set.of(cuts[index].clips.map(it => it.code)) {
    if used_frames(others, code).is_empty() { codes.push(code) }
  }

  codes
}
