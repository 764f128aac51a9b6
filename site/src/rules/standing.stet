// All that the page says about where one shot stands.
import ./approval
import ./cuts { Cut }
import ./frames { Span }
import ./shots { Shot, Status, Version }
import ./work { Job }

// `version` is the one that the shot is measured against, and `available` is its range. If there's
// no usable version, that's the range that was ordered.
pub data Standing {
  status: Status,
  used: List<Span>,
  version: Version?,
  available: Span,
  job: Job?,
}

// The status, the used frames and the job are those that the rules give this shot in these cuts.
pub spec fn Standing.describes(self, shot: Shot, all_cuts: [Cut]) -> Bool {
  @status == approval.due_status(shot, all_cuts)
    and frames.are_apart(@used)
    and (every frame: Int {
      frames.includes(@used, frame) == cuts.is_used(all_cuts, shot.code, frame)
    })
    and (@job is not none) == (@status is :needs_extension | :in_review | :in_progress)
    and if @job is some(job) { work.is_due(job, shot, all_cuts) }
}

pub fn Standing.new(shot: Shot, all_cuts: [Cut]) -> Standing {
  claim result.describes(shot, all_cuts)

  // The page never names a version that isn't the shot's, or credits an approval to the wrong one.
  claim match result.version {
    some(version) => shot.versions.has(version) and result.available == version.frames
    none => result.available == shot.brief.ordered()
  }

  claim if result.status == :approved { result.version?.review == :approved }

  // A bar shows missing frames exactly when its shot needs extension.
  claim (result.status == :needs_extension)
    == not approval.is_within(result.available.first, result.available.last, shot, all_cuts)

  used = cuts.used_frames(all_cuts, shot.code)
  job = work.job_for(shot, all_cuts)
  version: Version? = match job?.kind {
    some(:extend(base)) | some(:review(base)) => base
    some(:make) => none
    none => approval.covering_version(shot, :approved, used)
  }

  Standing {
    status: approval.status(shot, all_cuts),
    used: frames.merged(used),
    version,
    available: version?.frames else shot.brief.ordered(),
    job,
  }
}

pub fn Standing.missing(self) -> List<Span> {
  claim every frame: Int {
    frames.includes(result, frame) == (frames.includes(@used, frame) and not @available.has(frame))
  }

  frames.difference(@used, [@available])
}

// Returns what's left of the head and tail handles. An end that's too short is negative.
pub fn Standing.spare(self) -> (Int, Int)? {
  claim (result is none) == @used.is_empty()
  claim if result is some((head, tail)) {
    (first, last) = (@available.first + head, @available.last - tail)
    frames.includes(@used, first)
      and frames.includes(@used, last)
      and @used.all(it => first <= it.first and it.last <= last)
  }

  needed = try frames.extent(@used)
  (needed.first - @available.first, @available.last - needed.last)
}
