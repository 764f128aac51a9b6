// Makes every kind of change to a register in a drawn order, and checks what isn't proved: that an
// applied edit is the one that was shown, its figures, and what the histories say.
import json
import ./approval
import ./cuts { Clip }
import ./frames
import ./helpers { Small, clip, day }
import ./recut
import ./register { Refusal, Register }
import ./sheet
import ./shots { Brief, Review, Shot, Status }
import ./standing { Standing }

// With so few of each, steps often meet. Some name a cut, a version or an artist that isn't there.
type Name = a | b | c
type Few = Int where 0 <= it <= 2
data Use { shot: Name, from: Small, to: Small }

// A delivery with no number takes the one that the page would suggest.
type Step =
  | paste(cut: Few, uses: List<Use>, handles: Few)
  | switch(cut: Few, is_active: Bool)
  | deliver(made: Use, number: Small?, review: Review)
  | sheet(rows: List<(Use, Few, Review, Name?)>)
  | review(shot: Name, number: Few, review: Review)
  | correct(made: Use, position: Few, number: Few, keeps_frames: Bool)
  | order(wanted: Use, handles: Few, artist: Few?)
  | remove(shot: Name)
  | name_cut(cut: Few?, name: Name)
  | name_artist(id: Few?, name: Name)
  | remove_artist(id: Few)

fn Name.text(self) -> Text { @name.upper_ascii() }

fn Use.clip(self) -> Clip { clip(@shot.text(), @from, @to) }

fn take_step(edit film: Register, step: Step) {
  match step {
    :paste(cut, uses, handles) =>
      film.apply_edit(cut, "Edit", uses.map(it => it.clip()), handles, day)
    :switch(cut, is_active) => film.set_active(cut, is_active, day)
    :deliver(made, given, review) => {
      number: Int = given else film.shots.get(made.shot.text())?.next_number() else 1
      film.deliver(made.shot.text(), number, made.clip().frames, "", day)
      film.review(made.shot.text(), number, review, day)
    }
    :sheet(rows) => {
      lines = rows.map(((made, number, review, artist)) => {
        range = made.clip().frames
        "{made.shot.name},{number},{range.first},{range.last},{review.name},{artist?.name else ""}"
      })

      film.apply_sheet(
        sheet.read_sheet("Shot,Version,In,Out,Status,Artist\n{lines.join("\n")}").sheet,
        day,
      )
    }
    :review(shot, number, review) => film.review(shot.text(), number, review, day)
    :correct(made, position, number, keeps_frames) => {
      shot = copy film.shots.get(made.shot.text()) else return
      seen = shot.versions.get(position) else return
      range = if keeps_frames { seen.frames } else { made.clip().frames }
      film.correct(shot.code, seen, shot.history, number, range, day)
    }
    :order(wanted, handles, artist) => {
      code = wanted.shot.text()
      brief = Brief { frames: wanted.clip().frames, handles, artist: artist.map(it => Int(it)) }
      if film.shots.get(code)?.brief is some(seen) {
        film.set_brief(code, seen, brief, day)
      } else {
        film.add_shot(code, brief, day)
      }

      expect film.shots.get(code)?.brief == brief
    }
    :remove(shot) => film.remove_shot(shot.text())
    :name_cut(some(cut), name) => film.rename_cut(cut, name.text())
    :name_cut(none, name) => film.add_cut(name.text())
    :name_artist(some(id), name) => film.rename_artist(id, name.text())
    :name_artist(none, name) => film.add_artist(name.text())
    :remove_artist(id) => film.remove_artist(id, day)
  }
}

// Only an edit, a switch and a delivery are checked. `film` is as it was before the step.
fn expect_refused_just_for_cause(film: Register, step: Step, refusal: Refusal?) {
  due: Refusal? = match step {
    :paste(cut, _, _) | :switch(cut, _) if cut >= film.cuts.size => :missing
    :paste(cut, _, _) if not film.cuts[cut].is_active => :retired
    :deliver(made, _, _) if not film.shots.has(made.shot.text()) => :missing
    :deliver(made, some(number), _) if film.shots[made.shot.text()].version(number) is not none =>
      :number_taken
    :paste(..) | :switch(..) | :deliver(..) => none
    else => return
  }

  expect refusal == due
}

// Lists the frames that a shot's job has to make. No drawn range reaches 33, even with handles.
fn owed(standing: Standing?) -> List<Int> {
  ranges = standing?.job?.new_frames else []
  List.filled_by(33, it => Int(it)).filter(frame => ranges.any(it => it.first <= frame <= it.last))
}

fn expect_edit_as_shown(before: Register, after: Register, cut: Size, clips: [Clip], handles: Few) {
  changes = recut.compare(before.shots, before.cuts, cut, clips, handles)
  (was, now) = (before.standings(), after.standings())
  for change in changes {
    code = change.shot.code
    expect now.get(code) == change.after and after.shots.get(code)?.brief == change.shot.brief
    expect approval.status(after.shots[code], after.cuts) == change.after.status
    expect change.outcome == :new_shot or was.get(code) == change.before
    keepers = after.cuts.filter(it => it.is_active and it.clips.any(used => used.code == code))
    expect change.kept_by
      == if clips.any(it => it.code == code) { [] } else { keepers.map(it => it.name) }
  }

  // The headline and the draft agree with what the edit did to the whole register.
  lost = was.count((code, it) => it.status == :approved and now.get(code)?.job is not none)
  added = now.map((code, it) => owed(it).count(frame => not owed(was.get(code)).has(frame))).sum()
  draft = recut.extra_work(changes)
  expect changes.count(it => it.loses_approval()) == lost
  expect changes.sum(it => it.added_frames()) == added
  expect draft.sum(it => it.frame_count()) >= added
    and Set.of(draft.map(it => it.code)).size == draft.size

  summary = after.cuts[cut].edits.last() else panic("the edit is listed")
  expect summary.length == clips.sum(it => it.frames.last - it.frames.first + 1)
  expect summary.extensions == changes.count(it => it.outcome == :extension)
  expect summary.drops
    == was.count((code, it) => not it.used.is_empty() and now.get(code)?.status == :dropped)
}

// Replays a history, which has to end at the shot as it is now.
fn expect_history_adds_up(shot: Shot, film: Register) {
  var status = Status.not_cut_in, is_assigned = false, order: frames.Span? = none
  var versions = Map<Int, (frames.Span, Review)>()
  for entry in shot.history {
    match entry.event {
      :ordered(range) => order = range
      :assigned(_) => is_assigned = true
      :unassigned => is_assigned = false
      :delivered(number, range) => expect versions.put(number, (range, :pending)) is none
      :reviewed(number, review) => versions[number].1 = review
      :corrected(old_number, old_range, number, range) => {
        (logged, review) = versions.swap_remove(old_number) else panic("it was delivered")
        expect logged == old_range and (old_number, old_range) != (number, range)
        expect versions.put(number, (range, review)) is none
      }
      :recut(_, _, before, after) => expect before != after
      :cut_switched(..) => {}
      :status_changed(before, after) => {
        expect before == status and before != after
        status = after
      }
    }
  }

  expect status == approval.status(shot, film.cuts)
  expect order == shot.brief.ordered()
  expect is_assigned == (film.artist_name(shot.brief.artist) is not none)
  expect is_assigned == (shot.brief.artist is not none)
  expect versions == Map.of(shot.versions, it => (it.number, (it.frames, it.review)))
}

fn without_shots() -> Register {
  var film = Register("Film")
  film.add_cut("Trailer")
  film
}

// Shot A starts approved in the feature and the trailer, so that early steps can cost it that.
fn started() -> Register {
  var film = without_shots()
  film.add_artist("Ines")
  film.apply_edit(0, "Edit", [clip("A", 4, 12), clip("B", 2, 6)], 2, day)
  film.apply_edit(1, "Edit", [clip("A", 6, 8)], 2, day)
  film.deliver("A", 1, helpers.between(2, 14), "", day)
  film.review("A", 1, :approved, day)
  film
}

test "any run of changes keeps the figures and the histories true" (steps: List<Step>) {
  var film = if each(true, false) { started() } else { without_shots() }
  for step in steps {
    before = copy film
    take_step(edit film, step) catch refusal {
      expect_refused_just_for_cause(before, step, refusal)
      expect film == before
      continue
    }

    expect_refused_just_for_cause(before, step, none)
    if step is :paste(cut, uses, handles) {
      expect_edit_as_shown(before, film, cut, uses.map(it => it.clip()), handles)
    }

    for code, shot in film.shots {
      expect_history_adds_up(shot, film)

      // No other step changes what was ordered.
      if step is :order(wanted, _, _) and wanted.shot.text() == code { continue }
      if before.shots.get(code) is some(earlier) {
        expect shot.brief.ordered() == earlier.brief.ordered()
      }
    }
  }

  expect register.from_json(json.encode(film)) == film
}
