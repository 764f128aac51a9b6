// All that the page says about where one shot stands.
import ./approval
import ./cuts { Cut }
import ./frames { Span }
import ./shots { Shot, Status, Version }
import ./work { Job }

// `version` is the one that the shot is measured against, and `available` is its range. If there's
// no usable version, that's the range that was ordered.
pub data Standing {
  status: Status,
  used: List<Span>,
  version: Version?,
  available: Span,
  job: Job?,
}

pub fn Standing.new(shot: Shot, all_cuts: [Cut]) -> Standing {
  used = cuts.used_frames(all_cuts, shot.code)
  job = work.job_for(shot, all_cuts)
  version: Version? = match job?.kind {
    some(:extend(base)) | some(:review(base)) => base
    some(:make) => none
    none => approval.covering_version(shot, :approved, used)
  }

  Standing {
    status: approval.status(shot, all_cuts),
    used: frames.merged(used),
    version,
    available: version?.frames else shot.brief.ordered(),
    job,
  }
}

pub fn Standing.missing(self) -> List<Span> { frames.difference(@used, [@available]) }

// Returns what's left of the head and tail handles. An end that's too short is negative.
pub fn Standing.spare(self) -> (Int, Int)? {
  needed = try frames.extent(@used)
  (needed.first - @available.first, @available.last - needed.last)
}
