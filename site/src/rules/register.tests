import ./helpers { Small, between, clip, day }

const brief = Brief { frames: between(1009, 1056), handles: 8, artist: 1 }

// Ines has delivered shot A, which is approved and in the feature.
fn finished() -> Register {
  var film = Register("Film")
  film.add_artist("Ines")
  film.add_shot("a", brief, day)
  film.apply_edit(0, "Week 1", [clip("A", 1009, 1056)], 8, day)
  film.deliver("A", 1, between(1001, 1064), "", day)
  film.review("A", 1, :approved, day)
  film
}

fn Register.shot(self, code: Str) -> Shot { @shots.get(code) else panic("no such shot") }

fn Register.status(self, code: Str) -> Status { approval.status(@shot(code), @cuts) }

// Edits and cuts

test "a dropped shot keeps its history, and is approved again when it returns" {
  var film = finished()
  film.apply_edit(0, "Week 2", [clip("B", 1, 10)], 8, day)
  film.apply_edit(0, "Week 3", [clip("A", 1001, 1010)], 8, day)
  expect film.shot("A").history.map(it => it.event) == [
    :ordered(between(1001, 1064)),
    :assigned("Ines"),
    :recut("Feature", "Week 1", [], [between(1009, 1056)]),
    :status_changed(:not_cut_in, :in_progress),
    :delivered(1, between(1001, 1064)),
    :status_changed(:in_progress, :in_review),
    :reviewed(1, :approved),
    :status_changed(:in_review, :approved),
    :recut("Feature", "Week 2", [between(1009, 1056)], []),
    :status_changed(:approved, :dropped),
    :recut("Feature", "Week 3", [], [between(1001, 1010)]),
    :status_changed(:dropped, :approved),
  ]
}

test "retiring a trailer restores an approval, and drops what only it used" {
  var film = finished()
  film.add_cut("Trailer")
  film.apply_edit(1, "First", [clip("A", 1060, 1070), clip("B", 1, 10)], 8, day)
  expect (film.status("A"), film.status("B")) == (:needs_extension, :in_progress)
  film.set_active(1, false, day)
  expect (film.status("A"), film.status("B")) == (:approved, :dropped)
  expect film.apply_edit(1, "Second", [clip("C", 1, 10)], 8, day) fails Refusal.retired
}

test "a retired trailer comes back with its list, whatever the feature did meanwhile" {
  var film = finished()
  film.add_cut("Trailer")
  film.apply_edit(1, "First", [clip("A", 1060, 1070)], 8, day)
  film.set_active(1, false, day)
  film.apply_edit(0, "Week 2", [clip("B", 1, 10)], 8, day)
  expect film.status("A") == :dropped
  film.set_active(1, true, day)
  expect film.cuts[1].clips == [clip("A", 1060, 1070)]
  expect film.status("A") == :needs_extension
}

test "a film of 1,500 shots is compared" {
  set_time_limit(2m)
  var film = Register("Film")
  film.apply_edit(0, "Week 1", List.filled_by(1500, it => clip("S{it}", 1009, 1056)), 8, day)
  recut_clips = List.filled_by(1200, it => clip("S{it}", 1009, 1056 + it % 12))
  changes = recut.compare(film.shots, film.cuts, 0, recut_clips, 8)
  expect recut.Outcome.all.map(pile => changes.count(it => it.outcome == pile))
    == [300, 0, 300, 800, 100]
}

// Shots, artists and names

test "only an untouched shot can be removed" {
  var film = finished()
  film.apply_edit(0, "Week 2", [clip("B", 1, 10)], 8, day)
  expect film.remove_shot("A") fails Refusal.has_history
  expect film.remove_shot("B") fails Refusal.has_history
  film.add_shot("C", brief, day)
  film.remove_shot("C")
  expect film.shots.keys() == ["A", "B"]
}

test "a new order, even for fewer frames, reviews nothing" {
  var film = finished()
  film.deliver("A", 2, between(990, 1100), "", day)
  film.set_brief("A", brief, Brief { ..brief, frames: between(each(1000, 1020), 1056) }, day)
  expect film.shot("A").versions.map(it => it.review) == [:approved, :pending]
}

test "names and codes can't be blank or used twice" {
  var film = finished()
  expect film.add_shot(" a ", brief, day) fails Refusal.code_taken
  expect film.add_shot("a b", brief, day) fails Refusal.bad_code
  expect film.add_artist("INES") fails Refusal.name_taken
  expect film.add_cut(" ") fails Refusal.blank_name
  film.rename_cut(0, "FEATURE")
  film.rename_artist(1, "ines")
}

test "a name is the same however its accents were typed" {
  var film = finished()
  film.add_artist("Jos\u{e9}")
  expect film.add_artist("Jose\u{301}") fails Refusal.name_taken
}

test "an artist who leaves keeps the credit for their versions" {
  var film = finished()
  film.remove_artist(1, day)
  expect film.shot("A").brief.artist is none
  expect film.shot("A").versions[0].artist == "Ines"
  expect film.set_brief("A", film.shot("A").brief, brief, day) fails Refusal.missing
}

// Versions and their corrections

test "versions are kept in order of number, and a number is never used twice" (numbers: [Small]) {
  var film = finished(), taken: List<Int> = [1]
  for number in numbers {
    if taken.has(number) {
      expect film.deliver("A", number, between(1, 2), "", day) fails Refusal.number_taken
    } else {
      film.deliver("A", number, between(1, 2), "", day)
      taken.push(number)
    }
  }

  expect film.shot("A").versions.map(it => it.number) == taken.sorted()
  expect film.shot("A").next_number() - 1 == taken.max()
}

test "a correction moves a version to its new number, and keeps the rest of it" {
  var film = finished()
  film.deliver("A", 2, between(1001, 1064), "Grade", day)
  film.remove_artist(1, day)
  (before, later) = (film.shot("A"), day.plus_days(3) else panic("that's a date"))
  film.correct("A", before.versions[0], before.history, 7, between(1010, 1064), later)
  expect film.shot("A").versions == [
    before.versions[1],
    Version { ..before.versions[0], number: 7, frames: between(1010, 1064) },
  ]
  expect film.shot("A").history[before.history.size..].map(it => (it.day, it.event)) == [
    (later, :corrected(1, between(1001, 1064), 7, between(1010, 1064))),
    (later, :status_changed(:approved, :in_review)),
  ]

  // The number that was given up is free.
  film.deliver("A", 1, between(1, 2), "", later)
  expect film.shot("A").versions.map(it => it.number) == [1, 2, 7]
  expect from_backup(json.encode(film)) == film
}

test "a correction can't take another version's number, and one that changes nothing isn't logged" {
  var film = finished()
  film.deliver("A", 2, between(1001, 1064), "", day)
  (before, seen, history) = (copy film, film.shot("A").versions[0], film.shot("A").history)
  expect film.correct("A", seen, history, 2, between(1, 2), day) fails Refusal.number_taken
  expect film.correct("B", seen, history, 3, between(1, 2), day) fails Refusal.missing
  film.correct("A", seen, history, 1, seen.frames, day)
  expect film == before
}

test "a correction is refused if its version was corrected meanwhile, but not if it was reviewed" {
  var film = finished()
  (seen, history) = (film.shot("A").versions[0], film.shot("A").history)
  film.review("A", 1, :rejected, day)
  film.correct("A", seen, history, each(1, 5), between(1001, 1058), day)
  expect film.shot("A").versions.map(it => it.review) == [:rejected]
  expect film.correct("A", seen, history, 3, seen.frames, day) fails Refusal.outdated
}

test "a correction isn't made to another delivery that has taken its version's number" {
  var film = finished()
  (seen, history) = (film.shot("A").versions[0], film.shot("A").history)
  film.correct("A", seen, history, 5, seen.frames, day)
  film.deliver("A", 1, seen.frames, "Another", day)
  expect film.correct("A", seen, history, 3, seen.frames, day) fails Refusal.outdated
}

test "a correction is refused even if its version has been corrected back to what it was" {
  var film = finished()
  (seen, history) = (film.shot("A").versions[0], film.shot("A").history)
  film.correct("A", seen, history, 0, seen.frames, day)
  film.correct("A", film.shot("A").versions[0], film.shot("A").history, 1, seen.frames, day)
  expect film.correct("A", seen, history, 3, seen.frames, day) fails Refusal.outdated
}

type Few = Int where 0 <= it <= 3

// What another tab may do to shot A's versions, before a correction's form opens or while it's
// open.
type VersionStep = renumber(from: Few, to: Few) | deliver(Few) | review(Few, Review) | undo

// Every version that this delivers is just like the others. Undo is left to `after_steps`.
fn Register.change_versions(edit self, step: VersionStep) {
  shot = @shot("A")
  match step {
    :renumber(from, to) => if shot.version(from) is some(seen) {
      @correct("A", seen, shot.history, to, seen.frames, day)
    }
    :deliver(number) => @deliver("A", number, between(1001, 1064), "", day)
    :review(number, review) => @review("A", number, review, day)
    :undo => {}
  }
}

// Returns the film after these steps, and those of them that changed it and weren't undone.
fn after_steps(steps: [VersionStep]) -> (Register, List<VersionStep>) {
  var film = finished(), earlier = List<Register>(), taken = List<VersionStep>()
  for step in steps {
    if step == :undo and taken.pop() is not none {
      film = earlier.remove(earlier.size - 1)
      continue
    }

    before = copy film
    film.change_versions(step) catch _ { continue }
    if film == before { continue }
    earlier.push(before)
    taken.push(step)
  }

  (film, taken)
}

test "a correction is refused just if its number has changed hands meanwhile, even by Undo" (
  before_opening: [VersionStep],
  while_open: [VersionStep],
) {
  (opened, seen_steps) = after_steps(before_opening)
  (now, steps) = after_steps(before_opening + while_open)
  var shared = 0
  while shared < steps.size and steps.get(shared) == seen_steps.get(shared) { shared += 1 }

  shot = opened.shot("A")
  for seen in shot.versions {
    is_stale = (seen_steps[shared..] + steps[shared..]).any(it => match it {
      :renumber(from, to) => from == seen.number or to == seen.number
      :deliver(number) => number == seen.number
      :review(..) | :undo => false
    })

    var film = copy now
    if is_stale {
      expect film.correct("A", seen, shot.history, 7, between(1, 2), day) fails Refusal.outdated
    } else {
      film.correct("A", seen, shot.history, 7, between(1, 2), day)
    }
  }
}

// Backups

// The smallest register that has one of everything. Its shot is in the feature, with no history.
const backup = `{"title":"Film","artists":[[1,"Ines"]],"next_artist":2,`
  + `"cuts":[{"name":"Feature","clips":[{"code":"A","frames":{"first":1,"last":2}}]}],`
  + `"shots":{"A":{"code":"A","brief":{"frames":{"first":1,"last":2},"handles":0}}}}`

test "a shot that a cut has can't be removed, even if a backup left out its history" {
  var film = from_json(backup) else panic("that's a register")
  film.set_active(0, each(true, false), day)
  expect film.remove_shot("A") fails Refusal.has_history
}

test "a backup whose parts disagree is refused" {
  (good, bad) = each(
    (`[{"name":"Feature","clips":[{"code":"A","frames":{"first":1,"last":2}}]}]`, "[]"),
    (`{"name":"Feature",`, `{"name":"Feature"},{"name":"Feature",`),
    (`{"code":"A","frames"`, `{"code":"B","frames"`),
    (`{"code":"A","brief"`, `{"code":"B","brief"`),
    (`"next_artist":2`, `"next_artist":1`),
    (`"last":2},"handles"`, `"last":0},"handles"`),
  )
  expect from_json(backup) is not none
  expect from_json(backup.replace(good, bad)) is none
}

test "a backup is refused for a code that no list can name, or an artist who isn't there" {
  (good, bad) = each(
    (`"A"`, `"a"`),
    (`"A"`, `" A"`),
    (`"A"`, `"A B"`),
    (`"A"`, `""`),
    (`"handles":0`, `"handles":0,"artist":2`),
    (`"handles":0`, `"handles":0,"artist":0`),
  )
  expect from_backup(backup.replace(`"handles":0`, `"handles":0,"artist":1`)) is not none
  expect from_backup(backup.replace(good, bad)) is none

  // An earlier page may have accepted it, and saved it.
  expect from_json(backup.replace(good, bad)) is not none
}

test "a backup's version numbers may skip, but it's refused if they repeat, fall or are out of range" {
  var film = finished()
  film.deliver("A", 5, between(1001, 1064), "", day)
  saved = json.encode(film)
  expect from_json(saved) == film
  (good, bad) = each((1, 5), (1, 6), (1, -1), (5, 10000))
  expect from_json(saved.replace(`"number":` + "{good}", `"number":` + "{bad}")) is none
}

// The page wrote this before it had corrections.
const earlier_backup = `{"title":"Film","shots":{"A":{"code":"A",`
  + `"brief":{"frames":{"first":1009,"last":1056},"handles":8,"description":"","artist":1},`
  + `"versions":[{"number":1,"frames":{"first":1001,"last":1064},"day":"2027-01-08",`
  + `"review":"approved","artist":"Ines","note":""}],"history":[`
  + `{"day":"2027-01-08","event":{"ordered":{"first":1001,"last":1064}}},`
  + `{"day":"2027-01-08","event":{"assigned":"Ines"}},`
  + `{"day":"2027-01-08","event":{"recut":["Feature","Week 1",[],[{"first":1009,"last":1056}]]}},`
  + `{"day":"2027-01-08","event":{"status_changed":["not_cut_in","in_progress"]}},`
  + `{"day":"2027-01-08","event":{"delivered":[1,{"first":1001,"last":1064}]}},`
  + `{"day":"2027-01-08","event":{"status_changed":["in_progress","in_review"]}},`
  + `{"day":"2027-01-08","event":{"reviewed":[1,"approved"]}},`
  + `{"day":"2027-01-08","event":{"status_changed":["in_review","approved"]}}]}},`
  + `"cuts":[{"name":"Feature","is_active":true,`
  + `"clips":[{"code":"A","frames":{"first":1009,"last":1056}}],`
  + `"edits":[{"label":"Week 1","day":"2027-01-08","length":48,"extensions":0,"drops":0}]}],`
  + `"artists":[[1,"Ines"]],"next_artist":2}`

test "a register from before corrections opens as it was" {
  expect from_backup(earlier_backup) == finished()
}
