// The register that's saved in this browser. Every change that this tab makes goes through
// `change`, `replace_film` or `step`.
import json
import locale
import page
import storage
import time { Date }
import extra/undo
import widgets/toasts
import ../rules/register { Refusal, Register }
import ../rules/sample
import ./disk { Disk, Saved }
import ./turns

// Unless the register is `open`, the sample stands in for it, or nothing while it's `opening`.
pub type Access = opening | open | unreadable | refused

pub type Direction = back | forward

// Which film the register is of, after a change.
type Subject = same_film | another_film

type Contents = nothing | found(Saved)

// `id` is new each time that the film is replaced.
data Film { id: Text, register: Register }

pub var access = Access.opening
pub var is_unsaved = false
var shown = Film { id: "", register: Register("") }

// Counts the times that the film has been replaced, including by Undo or in another tab.
pub var replacements = 0

// What was on disk when this tab last took it in or saved.
var last_seen = Contents.nothing

// Each step is a whole register, which can be megabytes.
var history = undo.History<Film>.new(max_steps: 30)

live other_tabs = storage.watch(disk.key, on.outside_change: hear_other_tab())

pub live film = @shown.register
pub live can_undo = @history.can_undo()
pub live can_redo = @history.can_redo()
pub live standings = @film.standings()

pub fn unreadable() -> Saved? {
  if @access == :unreadable and @last_seen is :found(saved) { saved } else { none }
}

pub fn today() -> Date { locale.local_date(Clock.now()) else time.date(Clock.now()) }

fn stand_in() -> Film { Film { id: "sample", register: sample.film() } }

fn show(take newer: Film) {
  if @access != :opening and newer.id != @shown.id { @replacements += 1 }
  @shown = newer
}

fn read_disk() -> Contents? {
  match await Disk.read() {
    :found(saved) => Contents.found(saved)
    :missing => Contents.nothing
    else => none
  }
}

task open {
  _turn = await turns.wait(:reading)
  match await read_disk() {
    some(found) => take_in(found)
    none => (@shown, @access) = (stand_in(), :refused)
  }
}

action hear_other_tab() {
  overlap if running

  _turn = await turns.wait(:reading)
  _ = await catch_up()
}

// A browser may tell of a clearing before the register has gone, or not at all.
task look_for_clearing {
  run while @last_seen is :found(_)

  loop {
    await sleep(500ms)
    if (await Disk.peek()) is :missing { hear_other_tab() }
  }
}

fn film_in(contents: Contents) -> Film? {
  :found(saved) = contents else return stand_in()
  Film { id: saved.film_id, register: try register.from_json(try saved.bytes.utf8()) }
}

// Undo starts over, since it would otherwise erase another tab's change.
fn take_in(take found: Contents) {
  theirs = film_in(found)
  is_readable = theirs is not none
  show(theirs else stand_in())
  @access = if is_readable { :open } else { :unreadable }
  @last_seen = found
  @history.clear()
}

// Once the browser's storage has been cleared, this tab may have the last copy of its film.
fn outlast_clearing() {
  (@last_seen, @access) = (:nothing, :open)
  @is_unsaved = @shown.register != sample.film()
}

// Takes in what another tab has saved, unless that would lose this tab's changes. Returns false if
// a save could erase something that this tab hasn't seen.
fn catch_up() -> Bool {
  if @access == :refused { return false }
  found = await read_disk() else return false
  if found == @last_seen { return true }
  if found == :nothing {
    outlast_clearing()
    return true
  }

  if @is_unsaved { return false }
  take_in(found)
  true
}

// A change shows only once it's on disk, or together with the warning that it isn't.
fn save(take newer: Film, is_up_to_date: Bool) {
  saved = Saved { film_id: newer.id, bytes: json.encode(newer.register).into_bytes() }
  is_saved = is_up_to_date and (await Disk.write(saved)) is :saved
  if is_saved {
    if unreadable() is some(replaced) { _ = await Disk.set_aside(replaced) }
    (@last_seen, @access) = (:found(saved), :open)
  }

  @is_unsaved = not is_saved
  show(newer)
}

// Gives `make_change` the newest register and today's date, and saves the result unless it fails.
// A change that was meant for one film is never made to the next. One that holds only for the
// register that the person saw gives that as `seen`, and is refused if it has changed since.
pub fn change(make_change: fn(edit Register, Date) fails Refusal, seen: read Register? = none) {
  await change_in_turn(make_change, seen, :same_film)
}

// Puts another film in place of the one that the person has `seen`, unless that has changed since.
pub fn replace_film(seen: Register, make_film: fn() -> Register fails Refusal) {
  await change_in_turn((newest, _) => newest = make_film(), seen, :another_film)
}

fn change_in_turn(
  make_change: fn(edit Register, Date) fails Refusal,
  seen: read Register?,
  subject: Subject,
) {
  replacements_seen = @replacements
  _turn = await turns.wait(:saving)
  is_up_to_date = await catch_up()
  if @replacements != replacements_seen { fail Refusal.outdated }
  if seen is some(expected) and expected != @shown.register { fail Refusal.outdated }

  before = copy @shown
  var changed = copy before.register
  make_change(edit changed, today())
  if changed == before.register {
    // There's nothing to save or undo. But the person has still asked to start afresh, as by
    // loading the sample over itself, so a waiting list or sheet is treated as for any other film.
    if subject == :another_film { @replacements += 1 }
    return
  }

  id = if subject == :another_film { page.uuid() } else { before.id }
  await save(Film { id, register: changed }, is_up_to_date)
  @history.record(before)
}

// This is for a control that has nowhere of its own to show a refusal.
pub fn warn_of(refusal: Refusal) { toasts.show(refusal.message, kind: :error) }

// Like `change`, but shows a refusal in a toast, and then returns false.
pub fn change_or_warn(
  make_change: fn(edit Register, Date) fails Refusal,
  seen: read Register? = none,
) -> ignorable Bool {
  await change(make_change, seen: seen) catch refusal {
    warn_of(refusal)
    return false
  }

  true
}

// Undoes or redoes one change. Returns false if there's no step to take.
pub fn step(direction: Direction) -> Bool {
  _turn = await turns.wait(:saving)
  is_up_to_date = await catch_up()
  var reached = copy @shown
  has_step = match direction {
    :back => @history.undo(edit reached)
    :forward => @history.redo(edit reached)
  }

  if has_step { await save(reached, is_up_to_date) }
  has_step
}
