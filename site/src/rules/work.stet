// Works out what has to be done before a shot can be approved.
import ./approval
import ./cuts { Cut }
import ./frames { Frame, Span }
import ./shots { Shot, Version }

// `make` is for a shot that has no version to build on.
pub type Kind = make | extend(Version) | review(Version)

// `deliver` is the range of the version that would settle the job, and `new_frames` is the part of
// that which doesn't exist yet.
pub data Job { key code: Text, artist: Int?, kind: Kind, deliver: Span, new_frames: List<Span> }

pub fn Job.frame_count(self) -> Int {
  claim result == frames.one_by_one(frame => frames.includes(@new_frames, frame))

  frames.count(@new_frames)
}

// An end that's too short grows to the needed frames and gets a fresh handle. The other end stays.
fn extended(base: Span, needed: Span, handles: Frame) -> Span {
  claim result.contains(needed)

  roomy = needed.with_handles(handles)

  // If the edit has moved to another part of the take, nobody needs the frames in between.
  if not base.overlaps(needed) { return roomy }
  Span {
    first: if needed.first < base.first { roomy.first } else { base.first },
    last: if needed.last > base.last { roomy.last } else { base.last },
  }
}

fn new_frames_for(base: Span, needed: Span, handles: Frame) -> Int {
  spec whole = extended(base, needed, handles)
  claim result == frames.one_by_one(frame => whole.has(frame) and not base.has(frame))

  frames.count(extended(base, needed, handles).without(base))
}

// Prefers the version that takes the fewest new frames, then an approved one, then the newest.
fn best_to_extend(shot: Shot, needed: Span) -> Version? {
  shot.versions.filter(it => it.review != :rejected).min_by(it => {
    (new_frames_for(it.frames, needed, shot.brief.handles), it.review != :approved, -it.number)
  })
}

// What the rules ask of a shot's job.
pub spec fn is_due(job: Job, shot: Shot, all_cuts: [Cut]) -> Bool {
  job.code == shot.code
    and job.artist == shot.brief.artist
    // Nobody does the work only to find that the shot is still short.
    and approval.is_within(job.deliver.first, job.deliver.last, shot, all_cuts)
    and match job.kind {
      :review(waiting) => shot.versions.has(waiting)
        and waiting.review == :pending
        and job.deliver == waiting.frames
        and job.new_frames.is_empty()
      :extend(base) => is_due_extension(job, base, shot, all_cuts)
      :make => shot.versions.all(it => it.review == :rejected) and job.new_frames == [job.deliver]
    }
}

// Frames that await review aren't ordered again, nothing is built on a rejected version, and an
// extension asks for just the frames that its version lacks.
spec fn is_due_extension(job: Job, base: Version, shot: Shot, all_cuts: [Cut]) -> Bool {
  not approval.is_covered_by(:pending, shot, all_cuts)
    and shot.versions.has(base)
    and base.review != :rejected
    and has_fresh_handles(job.deliver, base.frames, shot, all_cuts)
    and every frame: Int {
      frames.includes(job.new_frames, frame)
        == (job.deliver.has(frame) and not base.frames.has(frame))
    }
}

// A used frame beyond an end of `base` has a whole handle after it, as far as there are frame
// numbers, and an end grows no further than that.
spec fn has_fresh_handles(deliver: Span, base: Span, shot: Shot, all_cuts: [Cut]) -> Bool {
  handles = shot.brief.handles
  (every frame: Int {
    if cuts.is_used(all_cuts, shot.code, frame) {
      (frame >= base.first or deliver.first <= max(frame - handles, 0))
        and (frame <= base.last or deliver.last >= min(frame + handles, frames.max_frame))
    }
  })
    and (deliver.first == base.first or any frame: Int {
      cuts.is_used(all_cuts, shot.code, frame) and frame - handles <= deliver.first
    })
    and (deliver.last == base.last or any frame: Int {
      cuts.is_used(all_cuts, shot.code, frame) and deliver.last <= frame + handles
    })
}

pub fn job_for(shot: Shot, all_cuts: [Cut]) -> Job? {
  claim (result is not none)
    == (cuts.is_in_use(all_cuts, shot.code) and not approval.is_covered(shot, all_cuts))
  claim if result is some(job) { is_due(job, shot, all_cuts) }

  // No other version could be extended with fewer new frames.
  claim if result is some(job)
      and job.kind is :extend(_)
      and frames.extent(cuts.used_frames(all_cuts, shot.code)) is some(whole) {
    every other in shot.versions {
      other.review == :rejected
        or job.frame_count() <= new_frames_for(other.frames, whole, shot.brief.handles)
    }
  }

  used = cuts.used_frames(all_cuts, shot.code)
  needed = try frames.extent(used)
  if approval.covering_version(shot, :approved, used) is not none { return none }

  (code, artist) = (shot.code, shot.brief.artist)
  if approval.covering_version(shot, :pending, used) is some(waiting) {
    return Job { code, artist, kind: :review(waiting), deliver: waiting.frames, new_frames: [] }
  }

  if best_to_extend(shot, needed) is some(base) {
    deliver = extended(base.frames, needed, shot.brief.handles)
    return Job {
      code,
      artist,
      kind: :extend(base),
      deliver,
      new_frames: deliver.without(base.frames),
    }
  }

  deliver = extended(shot.brief.ordered(), needed, shot.brief.handles)
  Job { code, artist, kind: :make, deliver, new_frames: [deliver] }
}
