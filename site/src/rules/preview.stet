// What a delivery sheet would do, which is found by applying it to a copy of the register.
import time { Date }
import ./approval
import ./cuts { Cut }
import ./deliveries { Effect, logged_versions }
import ./frames { Span }
import ./register { Register }
import ./sheet { Sheet }
import ./shots { Review, Shot, Status, versions_of }

// `was` is none for a new version. `missing` has the frames in use that it's short of.
pub data VersionChange { key number: Int, was: Review?, now: Review, missing: List<Span> }

// `before` is none for a shot that the sheet adds.
pub data ShotChange { code: Text, before: Status?, after: Status, versions: List<VersionChange> }

pub fn ShotChange.gains_approval(self) -> Bool { @before != :approved and @after == :approved }

pub fn ShotChange.loses_approval(self) -> Bool { @before == :approved and @after != :approved }

pub fn ShotChange.short_count(self) -> Int { @versions.count(it => not it.missing.is_empty()) }

pub data NamedVersion { code: Text, number: Int }

// `effects` has one for each row.
pub data Preview {
  effects: List<Effect>,
  new_artists: List<Text>,
  changes: List<ShotChange>,
  still_rejected: List<NamedVersion>,
}

pub fn Preview.new(film: Register, delivered: Sheet, day: Date) -> Preview {
  var after = copy film
  after.apply_sheet(delivered, day)
  Preview {
    effects: delivered.rows
      .map((code, rows) => rows.map(it => deliveries.effect(logged_versions(film.shots, code), it)))
      .flatten(),
    new_artists: after.artists.filter((id, _) => not film.artists.has(id)).values(),
    changes: compare(film.shots, after.shots, film.cuts),
    still_rejected: still_rejected(film.shots, delivered),
  }
}

// Returns the versions that the sheet calls approved, but that stand rejected.
fn still_rejected(known: Map<Text, Shot>, delivered: Sheet) -> List<NamedVersion> {
  claim every named: NamedVersion {
    result.has(named)
      == (delivered.rows.get(named.code) is some(rows)
        and rows.any(it => it.number == named.number and it.review == :approved)
        and versions_of(known, named.code)
          .any(it => it.number == named.number and it.review == :rejected))
  }

  delivered.rows
    .map((code, rows) => {
      versions = logged_versions(known, code)
      rows
        .filter(row => {
          row.review == :approved
            and versions.any(it => it.number == row.number and it.review == :rejected)
        })
        .map(row => NamedVersion { code, number: row.number })
    })
    .flatten()
}

// Returns the shots whose versions differ. Lost approvals come first, and then short versions.
fn compare(before: Map<Text, Shot>, after: Map<Text, Shot>, all_cuts: [Cut]) -> List<ShotChange> {
  claim every change in result {
    any code, shot in after { change.describes(before.get(code), shot, all_cuts) }
  }

  claim every code, shot in after {
    versions_of(before, code) == shot.versions
      or result.any(it => it.describes(before.get(code), shot, all_cuts))
  }

  claim every at in 1..result.size {
    result[at - 1].loses_approval() or not result[at].loses_approval()
  }

  after
    .filter_map((code, shot) => {
      if logged_versions(before, code) == shot.versions { return none }
      ShotChange(before.get(code), shot, all_cuts)
    })
    .sorted_by(it => (not it.loses_approval(), it.short_count() == 0, it.code[..]))
}

// The statuses are those that the rules give, and each new version that wasn't rejected is listed
// with just the frames in use that it lacks.
spec fn ShotChange.describes(self, earlier: Shot?, shot: Shot, all_cuts: [Cut]) -> Bool {
  @code == shot.code
    and @before
      == (if earlier is some(known) { some(approval.due_status(known, all_cuts)) } else { none })
    and @after == approval.due_status(shot, all_cuts)
    and every version in shot.versions {
      if version.review != :rejected and earlier?.version(version.number) is none {
        any listed in @versions {
          listed.number == version.number and every frame: Int {
            frames.includes(listed.missing, frame)
              == (cuts.is_used(all_cuts, shot.code, frame) and not version.frames.has(frame))
          }
        }
      }
    }
}

fn ShotChange.new(earlier: read Shot?, shot: Shot, all_cuts: [Cut]) -> ShotChange {
  claim result.describes(earlier, shot, all_cuts)

  used = frames.merged(cuts.used_frames(all_cuts, shot.code))
  ShotChange {
    code: shot.code,
    before: if earlier is some(known) { approval.status(known, all_cuts) } else { none },
    after: approval.status(shot, all_cuts),
    versions: shot.versions.filter_map(it => {
      was = earlier?.version(it.number)?.review
      if was == it.review { return none }
      is_wanted = was is none and it.review != :rejected
      missing = if is_wanted { frames.difference(used, [it.frames]) } else { [] }
      VersionChange { number: it.number, was, now: it.review, missing }
    }),
  }
}
