// Decides whether a shot's approval stands, and where the shot is if it doesn't.
import ./cuts { Cut }
import ./frames { Span }
import ./shots { Review, Shot, Status, Version }

// Every frame that an active cut uses of this shot lies from `first` to `last`.
pub spec fn is_within(first: Int, last: Int, shot: Shot, all_cuts: [Cut]) -> Bool {
  every frame: Int {
    if cuts.is_used(all_cuts, shot.code, frame) { first <= frame <= last }
  }
}

// One version with this review has every frame that an active cut uses.
pub spec fn is_covered_by(review: Review, shot: Shot, all_cuts: [Cut]) -> Bool {
  any version in shot.versions {
    version.review == review
      and is_within(version.frames.first, version.frames.last, shot, all_cuts)
  }
}

pub spec fn is_covered(shot: Shot, all_cuts: [Cut]) -> Bool {
  is_covered_by(:approved, shot, all_cuts)
}

// The cuts use more than the best that the shot has. A rejected version never counts.
pub spec fn is_short(shot: Shot, all_cuts: [Cut]) -> Bool {
  if any version in shot.versions { version.review == :approved } {
    not is_covered(shot, all_cuts)
  } else if any version in shot.versions { version.review == :pending } {
    not is_covered_by(:pending, shot, all_cuts)
  } else {
    (order, handles) = (shot.brief.frames, shot.brief.handles)
    not is_within(order.first - handles, order.last + handles, shot, all_cuts)
  }
}

// The status that the rules give a shot.
pub spec fn due_status(shot: Shot, all_cuts: [Cut]) -> Status {
  if not cuts.is_in_use(all_cuts, shot.code) {
    return if any entry in shot.history { entry.event is :recut(..) } {
      :dropped
    } else {
      :not_cut_in
    }
  }

  if is_covered(shot, all_cuts) { return :approved }
  if is_covered_by(:pending, shot, all_cuts) { return :in_review }
  if is_short(shot, all_cuts) { :needs_extension } else { :in_progress }
}

pub fn covers(range: Span, used: [Span]) -> Bool {
  claim result == every frame: Int {
    if frames.includes(used, frame) { range.has(frame) }
  }

  used.all(it => range.contains(it))
}

// Returns the newest version that has this review and contains every used frame.
pub fn covering_version(shot: Shot, review: Review, used: [Span]) -> Version? {
  shot.versions.last_where(it => it.review == review and covers(it.frames, used))
}

// Whether the used frames lie within the best that the shot has. That's its approved versions, or
// else those awaiting review, or else the range that was ordered.
pub fn fits(shot: Shot, used: [Span]) -> Bool {
  if shot.versions.any(it => it.review == :approved) {
    covering_version(shot, :approved, used) is not none
  } else if shot.versions.any(it => it.review == :pending) {
    covering_version(shot, :pending, used) is not none
  } else {
    covers(shot.brief.ordered(), used)
  }
}

pub fn status(shot: Shot, all_cuts: [Cut]) -> Status {
  spec is_in_use = cuts.is_in_use(all_cuts, shot.code)
  claim (result == :approved) == (is_in_use and is_covered(shot, all_cuts))
  claim (result is :dropped | :not_cut_in) == not is_in_use
  claim result == due_status(shot, all_cuts)

  // The harm to avoid is a frame on the screen that nobody signed off, in a shot that looks done.
  claim every cut in all_cuts {
    every clip in cut.clips {
      if cut.is_active and clip.code == shot.code and result is :approved | :dropped | :not_cut_in {
        any version in shot.versions {
          version.review == :approved
            and version.frames.first <= clip.frames.first
            and clip.frames.last <= version.frames.last
        }
      }
    }
  }

  used = cuts.used_frames(all_cuts, shot.code)
  if used.is_empty() {
    return if shot.was_ever_cut_in() { :dropped } else { :not_cut_in }
  }

  if covering_version(shot, :approved, used) is not none { return :approved }
  if covering_version(shot, :pending, used) is not none { return :in_review }
  if fits(shot, used) { :in_progress } else { :needs_extension }
}
