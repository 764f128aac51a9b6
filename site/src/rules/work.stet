// Works out what has to be done before a shot can be approved.
import ./approval
import ./cuts { Cut }
import ./frames { Frame, Span }
import ./shots { Shot, Version }

// `make` is for a shot that has no version to build on.
pub type Kind = make | extend(Version) | review(Version)

// `deliver` is the range of the version that would settle the job, and `new_frames` is the part of
// that which doesn't exist yet.
pub data Job { key code: Text, artist: Int?, kind: Kind, deliver: Span, new_frames: List<Span> }

pub fn Job.frame_count(self) -> Int {
  claim result == frames.one_by_one(frame => frames.includes(@new_frames, frame))

  frames.count(@new_frames)
}

// An end that's too short grows to the needed frames and gets a fresh handle. The other end stays.
fn extended(base: Span, needed: Span, handles: Frame) -> Span {
  claim result.contains(needed)

  roomy = needed.with_handles(handles)

  // If the edit has moved to another part of the take, nobody needs the frames in between.
  if not base.overlaps(needed) { return roomy }
  Span {
    first: if needed.first < base.first { roomy.first } else { base.first },
    last: if needed.last > base.last { roomy.last } else { base.last },
  }
}

fn new_frames_for(base: Span, needed: Span, handles: Frame) -> Int {
  frames.count(extended(base, needed, handles).without(base))
}

// Prefers the version that takes the fewest new frames, then an approved one, then the newest.
fn best_to_extend(shot: Shot, needed: Span) -> Version? {
  shot.versions.filter(it => it.review != :rejected).min_by(it => {
    (new_frames_for(it.frames, needed, shot.brief.handles), it.review != :approved, -it.number)
  })
}

pub fn job_for(shot: Shot, all_cuts: [Cut]) -> Job? {
  claim (result is not none)
    == (cuts.is_in_use(all_cuts, shot.code) and not approval.is_covered(shot, all_cuts))

  // Nobody does the work only to find that the shot is still short.
  claim if result is some(job) {
    every frame: Int {
      if cuts.is_used(all_cuts, shot.code, frame) { job.deliver.has(frame) }
    }
  }

  // An extension asks for just the frames that its version lacks.
  claim if result is some(job) and job.kind is :extend(base) {
    every frame: Int {
      frames.includes(job.new_frames, frame)
        == (job.deliver.has(frame) and not base.frames.has(frame))
    }
  }

  used = cuts.used_frames(all_cuts, shot.code)
  needed = try frames.extent(used)
  if approval.covering_version(shot, :approved, used) is not none { return none }

  (code, artist) = (shot.code, shot.brief.artist)
  if approval.covering_version(shot, :pending, used) is some(waiting) {
    return Job { code, artist, kind: :review(waiting), deliver: waiting.frames, new_frames: [] }
  }

  if best_to_extend(shot, needed) is some(base) {
    deliver = extended(base.frames, needed, shot.brief.handles)
    return Job {
      code,
      artist,
      kind: :extend(base),
      deliver,
      new_frames: deliver.without(base.frames),
    }
  }

  deliver = extended(shot.brief.ordered(), needed, shot.brief.handles)
  Job { code, artist, kind: :make, deliver, new_frames: [deliver] }
}
