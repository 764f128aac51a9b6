// Compares a new list for one cut with the frames that have been delivered.
import ./approval
import ./cuts { Clip, Cut }
import ./frames { Frame, Span }
import ./shots { Brief, Shot }
import ./standing { Standing }
import ./work { Job }

// These are in the order in which they need a coordinator's attention.
pub table Outcome | label: Str {
  extension       | "Needs extension"
  new_shot        | "New"
  dropped         | "Dropped"
  absorbed        | "Absorbed by handles"
  unchanged       | "Unchanged"
}

// Sorts a shot that's already in the register. It goes by all the active cuts together, so a shot
// that leaves the feature isn't dropped while a trailer has it.
pub fn outcome(shot: Shot, before: [Cut], after: [Cut]) -> Outcome {
  claim (result == :dropped) == not cuts.is_in_use(after, shot.code)
  claim (result == :extension)
    == (cuts.is_in_use(after, shot.code) and approval.is_short(shot, after))
  claim if result == :extension { not approval.is_covered(shot, after) }
  claim result != :new_shot
  claim if result == :unchanged {
    every frame: Int {
      cuts.is_used(before, shot.code, frame) == cuts.is_used(after, shot.code, frame)
    }
  }

  claim if result == :absorbed {
    any frame: Int {
      cuts.is_used(before, shot.code, frame) != cuts.is_used(after, shot.code, frame)
    }
  }

  // The harm to avoid is a lost approval that's hidden in a pile which nobody has to read.
  claim if result is :unchanged | :absorbed and shot.versions.any(it => it.review == :approved) {
    approval.is_covered(shot, after)
  }

  used = cuts.used_frames(after, shot.code)
  if used.is_empty() { return :dropped }
  if not approval.fits(shot, used) { return :extension }
  if frames.are_same(cuts.used_frames(before, shot.code), used) { :unchanged } else { :absorbed }
}

// If the shot has left this cut, `kept_by` names the active cuts that still use it.
pub data Change {
  shot: Shot,
  outcome: Outcome,
  before: Standing,
  after: Standing,
  kept_by: List<Text>,
}

pub fn Change.loses_approval(self) -> Bool {
  @before.status == :approved and @after.status != :approved and @outcome != :dropped
}

// Returns how many frames have to be made that weren't owed before this edit.
pub fn Change.added_frames(self) -> Int {
  job = @after.job else return 0
  earlier = @before.job else return job.frame_count()
  frames.count(frames.difference(job.new_frames, earlier.new_frames))
}

// Leaves out the jobs that were already under way and that still fit the edit.
pub fn extra_work(changes: [Change]) -> List<Job> {
  changes
    .filter(it => it.outcome == :extension or it.before.job is none or it.added_frames() > 0)
    .filter_map(it => it.after.job)
}

// Returns a shot for each code that isn't in the register, ordered to fit its clips.
pub fn new_shots(known: Map<Text, Shot>, clips: [Clip], handles: Frame) -> List<Shot> {
  var ranges = Map<Text, List<Span>>()
  for clip in clips {
    if not known.has(clip.code) { ranges.get_or_insert(clip.code, []).push(clip.frames) }
  }

  ranges.map((code, used) => {
    whole = frames.extent(used) else panic("each code has a clip")
    Shot { code, brief: Brief { frames: whole, handles } }
  })
}

// Returns a change for each shot that's in the cut's present list or in `clips`, in order of code.
pub fn compare(
  known: Map<Text, Shot>,
  before: [Cut],
  index: Size,
  clips: [Clip],
  handles: Frame,
) -> List<Change> {
  var after: List<Cut> = before
  after[index].clips = clips

  in_old_list = Set.of(before[index].clips.map(it => it.code))
  in_new_list = Set.of(clips.map(it => it.code))
  listed = known.values().filter(it => in_old_list.has(it.code) or in_new_list.has(it.code))
    + new_shots(known, clips, handles)
  listed.sorted_by(it => it.code).map(shot => {
    (was, now) = (cuts.narrowed(before, shot.code), cuts.narrowed(after, shot.code))
    Change {
      shot,
      outcome: if known.has(shot.code) { outcome(shot, was, now) } else { :new_shot },
      before: Standing(shot, was),
      after: Standing(shot, now),
      kept_by: if in_new_list.has(shot.code) { [] } else { cuts.names_using(after, shot.code) },
    }
  })
}
