// One film's shots, artists and cuts. Only the methods here can change them.
import json { Json }
import time { Date }
import unicode
import ./approval
import ./cuts { Clip, Cut, Edit }
import ./deliveries { Artist, Roster }
import ./frames { Frame, Span }
import ./recut
import ./sheet { Sheet }
import ./shots { Brief, Entry, Review, Shot, Status, Version, VersionNumber, versions_of }
import ./standing { Standing }

pub table Refusal | message: Str {
  blank_name      | "Give it a name."
  name_taken      | "That name is already in use."
  bad_code        | "A shot code has only letters, digits, dots, hyphens and underscores."
  code_taken      | "That shot is already in the register."
  number_taken    | "This shot already has a version with that number."
  other_frames    | "The sheet has other frames for a version that's already logged."
  has_history     | "A shot that has been delivered or cut in is kept for its history."
  retired         | "That cut is retired. Make it active before you give it a new list."
  missing         | "That's no longer in the register. It may have been changed in another tab."
  outdated        | "The register was changed in another tab, so this wasn't done. Start it again."
}

// A cut is known by its position, since cuts are retired and never removed.
pub type Register {
  pub readonly title: Text,
  pub readonly shots: Map<Text, Shot> = Map(),
  pub readonly cuts: List<Cut> = [],
  pub readonly artists: Map<Int, Text> = Map(),
  next_artist: Int = 1,
}
  // A register whose parts disagree couldn't be opened again. Reading JSON checks these too.
  claim not @cuts.is_empty()
  // allow(slow-guard): a film has only a few cuts.
  claim every later in 0..@cuts.size {
    every earlier in 0..later { @cuts[earlier].name != @cuts[later].name }
  }
  claim @cuts.all(cut => cut.clips.all(clip => @shots.has(clip.code)))
  claim @shots.all((code, shot) => shot.code == code and shot.has_versions_in_order())
  claim @artists.all((id, _) => id < @next_artist)

  // A correction has its own claims, since it alone changes a version's number and frames.
  claim every method except [correct] { keeps_history(old @shots, @shots) }
  // An approval comes only from a review or a sheet, and a version only from a delivery or a sheet.
  claim every method except [deliver, review, correct, apply_sheet] {
    keeps_versions(old @shots, @shots)
  }
  // An order, a description and an artist change only on purpose.
  claim every method except [set_brief, remove_artist, apply_sheet] {
    keeps_briefs(old @shots, @shots)
  }
  // No change makes a register whose backup would be refused. An edit has its own claim for that.
  claim every method except [apply_edit, add_new_shots] {
    if (old self).is_sound() { @is_sound() }
  }
  // What the cuts use changes only by an edit, or by retiring or reactivating one.
  claim every method { @cuts.size >= old @cuts.size }
  claim every method except [apply_edit] { keeps_lists(old @cuts, @cuts) }
  claim every method except [set_active] {
    every i, cut in old @cuts { @cuts.get(i)?.is_active == cut.is_active }
  }

pub Register is Json { is_saved = true }

spec fn keeps_history(before: Map<Text, Shot>, after: Map<Text, Shot>) -> Bool {
  every code, earlier in before {
    match after.get(code) {
      some(shot) => shot.remembers(earlier)
      none => earlier.versions.is_empty() and not earlier.history.any(it => it.event is :recut(..))
    }
  }
}

spec fn keeps_versions(before: Map<Text, Shot>, after: Map<Text, Shot>) -> Bool {
  every code: Text { versions_of(after, code) == versions_of(before, code) }
}

spec fn keeps_briefs(before: Map<Text, Shot>, after: Map<Text, Shot>) -> Bool {
  every code, earlier in before {
    if after.get(code) is some(shot) { shot.brief == earlier.brief }
  }
}

// Each cut has the list and the past edits that it had, and a new cut has none.
spec fn keeps_lists(before: [Cut], after: [Cut]) -> Bool {
  every i, cut in after {
    match before.get(i) {
      some(earlier) => cut.clips == earlier.clips and cut.edits == earlier.edits
      none => cut.clips.is_empty() and cut.edits.is_empty()
    }
  }
}

spec fn changes_only(code: Str, before: Map<Text, Shot>, after: Map<Text, Shot>) -> Bool {
  every other: Text { other == code or after.get(other) == before.get(other) }
}

pub fn Register.new(title: Str) -> Register {
  claim result.is_sound()

  Register { title, cuts: [Cut { name: "Feature" }] }
}

// Starts a film under a title that someone has typed, which is trimmed and can't be blank.
pub fn new_film(typed_title: Str) -> Register {
  claim if succeeds { result.is_sound() }

  Register(unused_name(typed_title, []))
}

// Returns none unless the text is a register whose parts agree, since it may be any file at all.
pub fn from_json(text: Str) -> Register? { json.try_decode<Register>(text) }

// Returns none unless the text is a register that the page could have made.
pub fn from_backup(text: Str) -> Register? {
  claim (result is not none) == (from_json(text) is some(film) and film.is_sound())
  claim result is none or identical(result, from_json(text))

  // The harms to avoid are a shot that no list can name, and one that goes to the next artist.
  claim if result is some(film) {
    every code, shot in film.shots {
      shots.read_code(code) == code and shot.brief.artist != film.next_artist
    }
  }

  film = try from_json(text)
  if film.is_sound() { film } else { none }
}

// Every code is written as a list's codes are read, and every shot's artist is there. This isn't a
// claim on the type, since a register that an earlier page saved without it still has to open.
fn Register.is_sound(self) -> Bool {
  every code, shot in @shots {
    shots.is_code(code) and if shot.brief.artist is some(id) { @artists.has(id) } else { true }
  }
}

fn unused_name(typed: Str, taken: [Text]) -> Text {
  name = unicode.trim(typed)
  if name.is_empty() { fail Refusal.blank_name }
  if taken.any(it => unicode.name_key(it) == unicode.name_key(name)) { fail Refusal.name_taken }
  name
}

pub fn Register.rename(edit self, title: Str) { @title = unused_name(title, []) }

fn log_status(edit shot: Shot, before: Status, all_cuts: [Cut], day: Date) {
  after = approval.status(shot, all_cuts)
  if after != before { shot.log(day, :status_changed(before, after)) }
}

// Artists

pub fn Register.artist_name(self, id: Int?) -> Text? { @artists.get(try id) }

pub fn Register.add_artist(edit self, name: Str) {
  @artists[@next_artist] = unused_name(name, @artists.values())
  @next_artist += 1
}

pub fn Register.rename_artist(edit self, id: Int, name: Str) {
  present = @artist_name(id) else fail Refusal.missing
  @artists[id] = unused_name(name, @artists.values().filter(it => it != present))
}

// Their shots become unassigned, and the versions that they delivered keep their name.
pub fn Register.remove_artist(edit self, id: Int, day: Date) {
  @artists.retain((other, _) => other != id)
  for _, edit shot in @shots {
    if shot.brief.artist != id { continue }
    shot.brief.artist = none
    shot.log(day, :unassigned)
  }
}

// Shots

// Returns where each shot stands, by its code.
pub fn Register.standings(self) -> Map<Text, Standing> {
  claim every code: Text { result.has(code) == @shots.has(code) }
  claim every code, shot in @shots {
    result.get(code) is some(standing) and standing.describes(shot, @cuts)
  }

  var found = Map<Text, Standing>()
  for code, shot in @shots { found[code] = Standing(shot, @cuts) }

  found
}

pub fn Register.add_shot(edit self, typed_code: Str, brief: Brief, day: Date) {
  code = shots.read_code(typed_code) else fail Refusal.bad_code
  if @shots.has(code) { fail Refusal.code_taken }
  artist = @artist_name(brief.artist)
  if artist is none and brief.artist is not none { fail Refusal.missing }

  var shot = Shot(code, brief, day)
  if artist is some(name) { shot.log(day, :assigned(name)) }
  @shots[code] = shot
}

// `seen` is the brief that the person started from.
pub fn Register.set_brief(edit self, code: Str, seen: Brief, brief: Brief, day: Date) {
  // Nobody overwrites an order, a description or an artist that they haven't seen.
  claim succeeds
    == ((old @shots).get(code)?.brief == seen
      and (brief.artist is none or @artist_name(brief.artist) is not none))
  claim if fails { identical(self, old self) } else { @shots.get(code)?.brief == brief }
  claim changes_only(code, old @shots, @shots)

  artist = @artist_name(brief.artist)
  if artist is none and brief.artist is not none { fail Refusal.missing }
  edit shot = @shots.get(code) else fail Refusal.missing
  if shot.brief != seen { fail Refusal.outdated }

  before = approval.status(shot, @cuts)
  if brief.ordered() != shot.brief.ordered() { shot.log(day, :ordered(brief.ordered())) }
  if brief.artist != shot.brief.artist {
    shot.log(day, if artist is some(name) { :assigned(name) } else { :unassigned })
  }

  shot.brief = brief
  log_status(edit shot, before, @cuts, day)
}

// In a backup that was edited by hand, a cut can have a shot whose history doesn't say so.
pub fn Register.can_remove(self, code: Str) -> Bool {
  @shots.get(code)?.is_untouched() == true and not @cuts.any(it => it.uses(code))
}

pub fn Register.remove_shot(edit self, code: Str) {
  claim succeeds == (old self).can_remove(code)
  claim succeeds
    == ((old @shots).get(code)?.is_untouched() == true and not @cuts.any(it => it.uses(code)))
  claim if fails { identical(self, old self) } else { not @shots.has(code) }
  claim changes_only(code, old @shots, @shots)

  if not @shots.has(code) { fail Refusal.missing }
  if not @can_remove(code) { fail Refusal.has_history }
  _ = @shots.swap_remove(code)
}

// The new version awaits review, whatever was decided about the others.
pub fn Register.deliver(
  edit self,
  code: Str,
  number: VersionNumber,
  range: Span,
  note: Str,
  day: Date,
) {
  spec earlier = versions_of(old @shots, code)
  claim succeeds == ((old @shots).has(code) and earlier.all(it => it.number != number))
  claim if fails { identical(self, old self) }
  claim changes_only(code, old @shots, @shots)
  claim if succeeds {
    versions = versions_of(@shots, code)
    versions.size == earlier.size + 1
      and earlier.all(it => versions.has(it))
      and versions.any(it => it.number == number and it.frames == range and it.review == :pending)
  }

  artist = @artist_name(@shots.get(code)?.brief.artist)
  edit shot = @shots.get(code) else fail Refusal.missing
  if shot.version(number) is not none { fail Refusal.number_taken }

  before = approval.status(shot, @cuts)
  shot.add_version(Version { number, frames: range, day, artist, note: unicode.trim(note) })
  log_status(edit shot, before, @cuts, day)
}

pub fn Register.review(edit self, code: Str, number: Int, review: Review, day: Date) {
  spec earlier = versions_of(old @shots, code)
  claim succeeds == earlier.any(it => it.number == number)
  claim if fails { identical(self, old self) }
  claim changes_only(code, old @shots, @shots)
  claim if succeeds and earlier.find_where(it => it.number == number) is some(at) {
    versions_of(@shots, code) == earlier.with_item_at(at, Version { ..earlier[at], review })
  }

  edit shot = @shots.get(code) else fail Refusal.missing
  if shot.version(number) is none { fail Refusal.missing }

  before = approval.status(shot, @cuts)
  shot.set_review(number, review, day)
  log_status(edit shot, before, @cuts, day)
}

// Each entry of `one` that delivers a version with this number, or corrects one from it or to it,
// is in `other` too, after the same entries.
spec fn shares_numbering(number: Int, one: [Entry], other: [Entry]) -> Bool {
  every i, entry in one {
    match entry.event {
      :delivered(given, _) => given != number or one[..i + 1].is_prefix_of(other)
      :corrected(was, _, now, _) =>
        (was != number and now != number) or one[..i + 1].is_prefix_of(other)
      else => true
    }
  }
}

// `seen` is the version that the person started from, and `seen_history` is its shot's history at
// that time. The version may have been reviewed since.
pub fn Register.correct(
  edit self,
  code: Str,
  seen: Version,
  seen_history: [Entry],
  number: VersionNumber,
  range: Span,
  day: Date,
) {
  spec earlier = versions_of(old @shots, code)
  spec history = (old @shots).get(code)?.history else []
  spec is_same = number == seen.number and range == seen.frames
  claim succeeds
    == (earlier.any(it => it == Version { ..seen, review: it.review })
      and shares_numbering(seen.number, history, seen_history)
      and shares_numbering(seen.number, seen_history, history)
      and earlier.all(it => it.number != number or it.number == seen.number))
  claim if fails or is_same { identical(self, old self) }
  claim identical(self, Register { ..old self, shots: @shots })
  claim changes_only(code, old @shots, @shots)
  claim if succeeds and not is_same {
    @shots.get(code) is some(now)
      and (old @shots).get(code) is some(was)
      and now.is_correction_of(was, seen.number, number, range)
  }

  // The harm to avoid is an approval, or a credit, that nobody gave.
  claim every now in versions_of(@shots, code) {
    any was in earlier {
      now == Version { ..was, number: now.number, frames: now.frames }
    }
  }

  // Another is to overwrite a correction that the person hasn't seen.
  claim every i in seen_history.size..history.size {
    if history[i].event is :corrected(was, _, _, _) and was == seen.number { fails }
  }

  edit shot = @shots.get(code) else fail Refusal.missing
  if not shot.versions.any(it => it == Version { ..seen, review: it.review }) {
    fail Refusal.outdated
  }

  if shots.history_behind(seen.number, shot.history)
      != shots.history_behind(seen.number, seen_history) {
    fail Refusal.outdated
  }

  if number != seen.number and shot.version(number) is not none { fail Refusal.number_taken }
  if number == seen.number and range == seen.frames { return }

  before = approval.status(shot, @cuts)
  shot.correct(seen.number, number, range, day)
  log_status(edit shot, before, @cuts, day)
}

// Delivery sheets

pub fn Register.apply_sheet(edit self, delivered: Sheet, day: Date) {
  claim succeeds == deliveries.agrees(old @shots, delivered)
  claim if fails { identical(self, old self) }
  claim @cuts == old @cuts

  // Every row is logged, so applying the same sheet again changes nothing.
  claim if succeeds { deliveries.has_all_of(@shots, delivered) }
  claim if deliveries.has_all_of(old @shots, delivered) { identical(self, old self) }

  // No version and no review is made up.
  claim every code, shot in @shots {
    match delivered.rows.get(code) {
      some(rows) => deliveries.come_from(shot.versions, versions_of(old @shots, code), rows)
      none => (old @shots).get(code) == shot
    }
  }

  // No sheet approves a version that stands rejected.
  claim every code, earlier in old @shots {
    deliveries.keep_rejections(versions_of(@shots, code), earlier.versions)
  }

  // A sheet changes no order or description, and takes no shot from its artist.
  claim every code, earlier in old @shots {
    @shots.get(code) is some(shot)
      and shot.brief == Brief { ..earlier.brief, artist: shot.brief.artist }
      and ((old self).artist_name(earlier.brief.artist) is none or shot.brief == earlier.brief)
  }

  if not deliveries.conflicts(@shots, delivered).is_empty() { fail Refusal.other_frames }
  if deliveries.changes_nothing(@shots, delivered) { return }

  earlier_artists = copy @artists
  roster = @add_named_artists(deliveries.artists_named(@shots, delivered))
  @add_delivered_shots(delivered, day)
  for code, edit shot in @shots {
    invariant every done, rows in delivered.rows {
      _rest.has(done) or rows.all(it => deliveries.is_logged(it, versions_of(@shots, done)))
    }

    rows = delivered.rows.get(code) else continue
    holder: Text? = if shot.brief.artist is some(id) { earlier_artists.get(id) } else { none }
    before = approval.status(shot, @cuts)
    deliveries.receive(edit shot, rows, holder, roster, day)
    log_status(edit shot, before, @cuts, day)
  }
}

// Adds an artist for each name that's unknown, and returns all the artists.
fn Register.add_named_artists(edit self, names: [Text]) -> Roster {
  claim identical(@shots, old @shots) and identical(@cuts, old @cuts)
  claim every id, name in old @artists { @artists.get(id) == name }
  claim every _, artist in result.by_key { @artists.has(artist.id) }

  var by_key =
    Map.of(@artists.map((id, name) => Artist { id, name }), it => (unicode.name_key(it.name), it))
  for name in names {
    key = unicode.name_key(name)
    if by_key.has(key) { continue }
    by_key[key] = Artist { id: @next_artist, name }
    @artists[@next_artist] = name
    @next_artist += 1
  }

  Roster { by_key }
}

fn Register.add_delivered_shots(edit self, delivered: Sheet, day: Date) {
  claim identical(self, Register { ..old self, shots: @shots })
  claim every code, _ in delivered.rows { @shots.has(code) }
  claim every code, earlier in old @shots { @shots.get(code) == earlier }
  claim every code, _ in @shots { (old @shots).has(code) or delivered.rows.has(code) }

  for code, rows in delivered.rows {
    invariant every kept, earlier in old @shots { @shots.get(kept) == earlier }

    if not @shots.has(code) { @shots[code] = Shot(code, deliveries.order_for(rows), day) }
  }
}

// Cuts

pub fn Register.add_cut(edit self, name: Str) {
  @cuts.push(Cut { name: unused_name(name, @cuts.map(it => it.name)) })
}

pub fn Register.rename_cut(edit self, index: Size, name: Str) {
  if index >= @cuts.size { fail Refusal.missing }
  others = @cuts.map(it => it.name).filter(it => it != @cuts[index].name)
  @cuts[index].name = unused_name(name, others)
}

pub fn Register.set_active(edit self, index: Size, is_active: Bool, day: Date) {
  claim succeeds == (index < old @cuts.size)
  claim if fails { identical(self, old self) }
  claim if succeeds {
    @cuts == (old @cuts).with_item_at(index, Cut { ..(old @cuts)[index], is_active })
  }

  if index >= @cuts.size { fail Refusal.missing }
  if @cuts[index].is_active == is_active { return }

  before = copy @cuts
  @cuts[index].is_active = is_active
  for code, edit shot in @shots {
    if not before[index].uses(code) { continue }
    shot.log(day, :cut_switched(before[index].name, is_active))
    log_status(edit shot, approval.status(shot, before), @cuts, day)
  }
}

// Makes `clips` the cut's list. Any unknown shot is added, with this many frames in each handle.
pub fn Register.apply_edit(
  edit self,
  index: Size,
  label: Str,
  clips: [Clip],
  handles: Frame,
  day: Date,
) {
  claim succeeds
    == ((old @cuts).get(index)?.is_active == true and not unicode.trim(label).is_empty())
  claim if succeeds { @cuts[index].clips == clips }
  claim if fails { identical(self, old self) }

  // The other cuts are left alone, whether they're active or retired.
  claim @cuts.size == old @cuts.size
  claim every i, cut in old @cuts { i == index or @cuts[i] == cut }
  claim if succeeds { (old @cuts)[index].edits.is_prefix_of(@cuts[index].edits) }

  claim if (old self).is_sound() and clips.all(it => shots.is_code(it.code)) { @is_sound() }

  // A shot that comes into the cut or leaves it has that in its history, so it can't be removed.
  claim every _, shot in @shots {
    if succeeds and @cuts[index].uses(shot.code) != (old @cuts)[index].uses(shot.code) {
      shot.was_ever_cut_in()
    }
  }

  if index >= @cuts.size { fail Refusal.missing }
  if not @cuts[index].is_active { fail Refusal.retired }
  name = unused_name(label, [])

  changes = recut.compare(@shots, @cuts, index, clips, handles)
  @add_new_shots(clips, handles, day)
  before = copy @cuts
  @cuts[index].clips = clips
  @cuts[index].edits.push(Edit {
    label: name,
    day,
    length: cuts.length(clips),
    extensions: changes.count(it => it.outcome == :extension),
    drops: changes.count(it => it.outcome == :dropped),
  })

  for _, edit shot in @shots { log_recut(edit shot, before, @cuts, index, name, day) }
}

fn Register.add_new_shots(edit self, clips: [Clip], handles: Frame, day: Date) {
  claim every clip in clips { @shots.has(clip.code) }
  claim if (old self).is_sound() and clips.all(it => shots.is_code(it.code)) { @is_sound() }

  for shot in recut.new_shots(@shots, clips, handles) {
    invariant every code, earlier in old @shots { @shots.get(code) == earlier }

    _ = @shots.get_or_insert(shot.code, Shot(shot.code, shot.brief, day))
  }
}

fn log_recut(edit shot: Shot, before: [Cut], after: [Cut], index: Size, label: Str, day: Date) {
  claim shot.remembers(old shot)
  claim shot == Shot { ..old shot, history: shot.history }
  claim if before[index].uses(shot.code) != after[index].uses(shot.code) { shot.was_ever_cut_in() }

  (was, now) = (before[index].frames_of(shot.code), after[index].frames_of(shot.code))
  prove was.is_empty() or frames.includes(was, was[0].first)
  prove now.is_empty() or frames.includes(now, now[0].first)
  if frames.are_same(was, now) { return }
  status = approval.status(shot, before)
  shot.log(day, :recut(after[index].name, label, frames.merged(was), frames.merged(now)))
  log_status(edit shot, status, after, day)
}

// Whatever is saved or downloaded can be opened again, just as it was.
pub proof fn opens_again(film: Register) {
  claim from_json(json.encode(film)) == film
  claim if film.is_sound() { from_backup(json.encode(film)) == film }
}
