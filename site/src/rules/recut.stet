// Compares a new list for one cut with the frames that have been delivered.
import ./approval
import ./cuts { Clip, Cut }
import ./frames { Frame, Span }
import ./shots { Brief, Shot }
import ./standing { Standing }
import ./work { Job }

// These are in the order in which they need a coordinator's attention.
pub table Outcome | label: Str {
  extension       | "Needs extension"
  new_shot        | "New"
  dropped         | "Dropped"
  absorbed        | "Absorbed by handles"
  unchanged       | "Unchanged"
}

spec fn uses_same_frames(code: Str, before: [Cut], after: [Cut]) -> Bool {
  every frame: Int {
    cuts.is_used(before, code, frame) == cuts.is_used(after, code, frame)
  }
}

// The pile that the rules give a shot that's already in the register.
spec fn due_outcome(shot: Shot, before: [Cut], after: [Cut]) -> Outcome {
  if not cuts.is_in_use(after, shot.code) { return :dropped }
  if approval.is_short(shot, after) { return :extension }
  if uses_same_frames(shot.code, before, after) { :unchanged } else { :absorbed }
}

// Sorts a shot that's already in the register. It goes by all the active cuts together, so a shot
// that leaves the feature isn't dropped while a trailer has it.
pub fn outcome(shot: Shot, before: [Cut], after: [Cut]) -> Outcome {
  claim result == due_outcome(shot, before, after)
  claim if result == :extension { not approval.is_covered(shot, after) }

  // The harm to avoid is a lost approval that's hidden in a pile which nobody has to read.
  claim if result is :unchanged | :absorbed and shot.versions.any(it => it.review == :approved) {
    approval.is_covered(shot, after)
  }

  used = cuts.used_frames(after, shot.code)
  if used.is_empty() { return :dropped }
  if not approval.fits(shot, used) { return :extension }
  if frames.are_same(cuts.used_frames(before, shot.code), used) { :unchanged } else { :absorbed }
}

// If the shot has left this cut, `kept_by` names the active cuts that still use it.
pub data Change {
  shot: Shot,
  outcome: Outcome,
  before: Standing,
  after: Standing,
  kept_by: List<Text>,
}

// The change says what the rules do of its shot, when the cuts go from `before` to `after`.
spec fn Change.describes(self, is_known: Bool, before: [Cut], after: [Cut]) -> Bool {
  @outcome == (if is_known { due_outcome(@shot, before, after) } else { :new_shot })
    and @before.describes(@shot, before)
    and @after.describes(@shot, after)
}

fn Change.new(shot: Shot, is_known: Bool, before: [Cut], after: [Cut], kept_by: [Text]) -> Change {
  claim result.shot == shot and result.describes(is_known, before, after)

  (was, now) = (cuts.narrowed(before, shot.code), cuts.narrowed(after, shot.code))
  Change {
    shot,
    outcome: if is_known { outcome(shot, was, now) } else { :new_shot },
    before: Standing(shot, was),
    after: Standing(shot, now),
    kept_by,
  }
}

pub fn Change.loses_approval(self) -> Bool {
  @before.status == :approved and @after.status != :approved and @outcome != :dropped
}

spec fn is_owed(standing: Standing, frame: Int) -> Bool {
  standing.job is some(job) and frames.includes(job.new_frames, frame)
}

// Returns how many frames have to be made that weren't owed before this edit.
pub fn Change.added_frames(self) -> Int {
  claim result == frames.one_by_one(frame => is_owed(@after, frame) and not is_owed(@before, frame))

  job = @after.job else return 0
  earlier = @before.job else return job.frame_count()
  frames.count(frames.difference(job.new_frames, earlier.new_frames))
}

// Leaves out the jobs that were already under way and that still fit the edit.
pub fn extra_work(changes: [Change]) -> List<Job> {
  claim every job in result {
    any change in changes { change.after.job == job }
  }

  claim every change in changes {
    if change.after.job is some(job)
        and (change.before.job is none
          or change.outcome == :extension
          or change.added_frames() > 0) {
      result.has(job)
    }
  }

  changes
    .filter(it => it.outcome == :extension or it.before.job is none or it.added_frames() > 0)
    .filter_map(it => it.after.job)
}

// Returns a shot for each code that isn't in the register, ordered to fit its clips.
pub fn new_shots(known: Map<Text, Shot>, clips: [Clip], handles: Frame) -> List<Shot> {
  claim every clip in clips {
    known.has(clip.code) or any shot in result { shot.code == clip.code }
  }

  claim every shot in result {
    not known.has(shot.code)
      and shot.versions.is_empty()
      and shot.brief.artist is none
      and any clip in clips { clip.code == shot.code }
  }

  claim result.all_distinct(it => it.code)

  var ranges = Map<Text, List<Span>>()
  for at, clip in clips {
    invariant every done in clips[..at] { known.has(done.code) or ranges.has(done.code) }
    invariant every code, used in ranges {
      not known.has(code) and not used.is_empty() and any done in clips { done.code == code }
    }

    if not known.has(clip.code) { ranges.get_or_insert(clip.code, []).push(clip.frames) }
  }

  ranges.map((code, used) => {
    whole = frames.extent(used) else panic("each code has a clip")
    Shot { code, brief: Brief { frames: whole, handles } }
  })
}

spec fn with_list(all_cuts: [Cut], index: Size, clips: [Clip]) -> [Cut] {
  require index < all_cuts.size

  all_cuts.with_item_at(index, Cut { ..all_cuts[index], clips })
}

spec fn is_listed(code: Str, old_list: [Clip], new_list: [Clip]) -> Bool {
  old_list.any(it => it.code == code) or new_list.any(it => it.code == code)
}

spec fn is_by_code(known: Map<Text, Shot>) -> Bool {
  every code, shot in known { shot.code == code }
}

// `found` has just the shots of the two lists, once each. An unknown code is a shot with no
// versions.
spec fn are_the_listed(
  found: [Shot],
  known: Map<Text, Shot>,
  old_list: [Clip],
  new_list: [Clip],
) -> Bool {
  (every _, shot in known {
    if is_listed(shot.code, old_list, new_list) { found.has(shot) }
  })
    and (every clip in new_list {
      known.has(clip.code) or found.any(it => it.code == clip.code)
    })
    and (every shot in found { is_listed(shot.code, old_list, new_list) })
    and if is_by_code(known) {
      found.all_distinct(it => it.code) and every shot in found {
        if known.get(shot.code) is some(kept) { shot == kept } else { shot.versions.is_empty() }
      }
    }
}

// Returns the shots that are in either list, in order of code.
fn listed_shots(
  known: Map<Text, Shot>,
  old_list: [Clip],
  new_list: [Clip],
  handles: Frame,
) -> List<Shot> {
  claim are_the_listed(result, known, old_list, new_list)

  codes = Set.of((old_list + new_list).map(it => it.code))
  listed = known.values().filter(it => codes.has(it.code)) + new_shots(known, new_list, handles)
  prove if is_by_code(known) { known.values().all_distinct(it => it.code) }
  prove if is_by_code(known) { listed.all_distinct(it => it.code) }
  listed.sorted_by(it => it.code)
}

// Returns a change for each shot that's in the cut's present list or in `clips`, in order of code.
pub fn compare(
  known: Map<Text, Shot>,
  before: [Cut],
  index: Size,
  clips: [Clip],
  handles: Frame,
) -> List<Change> {
  spec edited = with_list(before, index, clips)
  claim every change in result {
    change.describes(known.has(change.shot.code), before, edited)
  }

  // No shot that the edit changes is left out of the piles.
  claim every _, shot in known {
    uses_same_frames(shot.code, before, edited) or any change in result { change.shot == shot }
  }

  claim are_the_listed(result.map(it => it.shot), known, before[index].clips, clips)

  var after: List<Cut> = before
  after[index].clips = clips

  in_new_list = Set.of(clips.map(it => it.code))
  listed_shots(known, before[index].clips, clips, handles).map(shot => {
    kept_by = if in_new_list.has(shot.code) { [] } else { cuts.names_using(after, shot.code) }
    Change(shot, known.has(shot.code), before, after, kept_by)
  })
}

// The harm to avoid is an approval that an edit costs, and that nobody is told of or asked to win
// back.
pub proof fn drafts_every_lost_approval(
  known: Map<Text, Shot>,
  before: [Cut],
  index: Size,
  clips: [Clip],
  handles: Frame,
  shot: Shot,
) {
  require index < before.size and known.get(shot.code) == shot
  require approval.due_status(shot, before) == :approved

  spec after = with_list(before, index, clips)

  require cuts.is_in_use(after, shot.code) and not approval.is_covered(shot, after)

  claim if compare(known, before, index, clips, handles) returns changes {
    any change in changes {
      change.shot == shot and change.outcome == :extension and change.loses_approval()
    }
  }

  claim if compare(known, before, index, clips, handles) returns changes
      and extra_work(changes) returns draft {
    any job in draft { work.is_due(job, shot, after) }
  }
}
