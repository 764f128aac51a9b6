// What the rows of a delivery sheet do to a shot.
import time { Date }
import unicode
import ./frames { Span }
import ./row_reader { Problem }
import ./sheet { Row, Sheet }
import ./shots { Brief, Shot, Version, usual_handles, version_name, versions_of }

pub table Effect | label: Str {
  new_version    | "New versions"
  changed_review | "Changed reviews"
  known          | "Already known"
}

pub data Artist { id: Int, name: Text }

// Has each artist under the key of their name, so that a sheet can spell it in any case.
pub data Roster { by_key: Map<Text, Artist> = Map() }

fn Roster.named_in(self, row: Row) -> read Artist? { @by_key.get(unicode.name_key(try row.artist)) }

// An unknown shot has no versions.
pub fn logged_versions(all_shots: Map<Text, Shot>, code: Str) -> [Version] {
  if all_shots.get(code) is some(shot) { shot.versions } else { [] }
}

pub fn effect(versions: [Version], row: Row) -> Effect {
  logged = versions.first_where(it => it.number == row.number) else return :new_version

  // The house's sheet lags behind the reviews, so pending never undoes a decision, and only a
  // review by hand approves a version that stands rejected.
  match (logged.review, row.review) {
    (_, :pending) | (:rejected, :approved) => :known
    (was, now) => if was == now { :known } else { :changed_review }
  }
}

// The row's version is logged with its frames. If the row has a decision, the version has that or
// stands rejected.
pub spec fn is_logged(row: Row, versions: [Version]) -> Bool {
  any version in versions {
    version.number == row.number
      and version.frames == row.frames
      and (row.review == :pending or version.review == row.review or version.review == :rejected)
  }
}

pub spec fn has_all_of(known: Map<Text, Shot>, delivered: Sheet) -> Bool {
  every code, rows in delivered.rows {
    every row in rows { is_logged(row, versions_of(known, code)) }
  }
}

// Each version is as it was, or has a row's decision, or is a new one that's just as its row says.
pub spec fn come_from(versions: [Version], earlier: [Version], rows: [Row]) -> Bool {
  every version in versions {
    earlier.has(version) or any row in rows {
      (row.number, row.frames, row.review) == (version.number, version.frames, version.review)
        and if earlier.any(it => it.number == row.number) {
          row.review != :pending
        } else {
          row.note == version.note
        }
    }
  }
}

// Each version that stood rejected still does.
pub spec fn keep_rejections(versions: [Version], earlier: [Version]) -> Bool {
  every was in earlier {
    every now in versions {
      if was.review == :rejected and now.number == was.number { now.review == :rejected }
    }
  }
}

pub fn changes_nothing(known: Map<Text, Shot>, delivered: Sheet) -> Bool {
  proved require known.all((_, shot) => shot.has_versions_in_order()) and agrees(known, delivered)
  claim result == has_all_of(known, delivered)

  delivered.rows.all(
    (code, rows) => rows.all(it => effect(logged_versions(known, code), it) == :known)
  )
}

// No row gives a logged version other frames.
pub spec fn agrees(known: Map<Text, Shot>, delivered: Sheet) -> Bool {
  every code, rows in delivered.rows { have_same_frames(versions_of(known, code), rows) }
}

spec fn have_same_frames(versions: [Version], rows: [Row]) -> Bool {
  every row in rows {
    every logged in versions { logged.number != row.number or logged.frames == row.frames }
  }
}

// Returns a problem for each row that gives a logged version other frames.
pub fn conflicts(known: Map<Text, Shot>, delivered: Sheet) -> List<Problem> {
  claim result.is_empty() == agrees(known, delivered)

  var problems = List<Problem>()
  for code, rows in delivered.rows {
    for row in rows {
      logged = logged_versions(known, code)
          .first_where(it => it.number == row.number and it.frames != row.frames)
        else continue
      problems.push(Problem {
        line: row.line,
        message: "{code} {version_name(row.number)} is logged as {logged.frames.text()}, but this row has {row.frames.text()}.",
      })
    }
  }

  problems
}

// Returns the names that the sheet gives for its new versions.
pub fn artists_named(known: Map<Text, Shot>, delivered: Sheet) -> List<Text> {
  delivered.rows
    .map((code, rows) => {
      rows
        .filter(it => effect(logged_versions(known, code), it) == :new_version)
        .filter_map(it => it.artist)
    })
    .flatten()
}

// Orders an unknown shot so that, with its handles, it just spans its rows.
pub fn order_for(rows: [Row]) -> Brief {
  require not rows.is_empty()
  claim result.ordered() == frames.extent(rows.map(it => it.frames))
  claim result.handles == if result.ordered().count() > 16 { 8 } else { 0 }
  claim result.artist is none

  whole = frames.extent(rows.map(it => it.frames)) else panic("there's a row")
  inner = frames.span(whole.first + usual_handles, whole.last - usual_handles)
    else return Brief { frames: whole, handles: 0 }

  Brief { frames: inner, handles: usual_handles }
}

// The shot has had just what the rows say done to its versions, and has forgotten nothing.
pub spec fn has_received(shot: Shot, earlier: Shot, rows: [Row]) -> Bool {
  shot.code == earlier.code
    and shot.has_versions_in_order()
    and shot.remembers(earlier)
    and (every row in rows { is_logged(row, shot.versions) })
    and come_from(shot.versions, earlier.versions, rows)
    and keep_rejections(shot.versions, earlier.versions)
}

// `holder` is the name of whoever had the shot before this sheet.
pub fn receive(edit shot: Shot, rows: [Row], holder: Text?, roster: Roster, day: Date) {
  proved require shot.has_versions_in_order() and sheet.are_in_order(rows)
  proved require have_same_frames(shot.versions, rows)
  claim has_received(shot, old shot, rows)
  claim shot.brief == old shot.brief
    or (holder is none and any _, artist in roster.by_key {
      shot.brief == Brief { ..old shot.brief, artist: artist.id }
    })

  if holder is none
      and rows.last_where(it => it.artist is not none and shot.version(it.number) is none)
        is some(highest)
      and roster.named_in(highest) is some(artist) {
    shot.brief.artist = artist.id
    shot.log(day, :assigned(artist.name))
  }

  for at, row in rows {
    invariant has_received(shot, old shot, rows[..at])

    proof shots.numbers_rise(shot.versions)
    change = effect(shot.versions, row)
    prove if change == :known { is_logged(row, shot.versions) }
    if change == :known { continue }
    if change == :new_version {
      artist: Text? = if roster.named_in(row) is some(named) { named.name } else { holder }
      shot.add_version(Version {
        number: row.number,
        frames: row.frames,
        day,
        artist,
        note: row.note,
      })
    }

    if row.review != :pending { shot.set_review(row.number, row.review, day) }
    prove keep_rejections(shot.versions, old shot.versions)
    prove is_logged(row, shot.versions)
    prove every done in rows[..at] { is_logged(done, shot.versions) }
    prove come_from(shot.versions, old shot.versions, rows[..at + 1])
    prove shot.remembers(old shot)
  }
}
