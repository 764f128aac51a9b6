// The register that's saved in this browser. Every change goes through `change`.
import json
import locale
import storage
import time { Date }
import extra/undo
import widgets/toasts
import ../rules/register { Refusal, Register }
import ../rules/sample
import ./disk { Disk }
import ./turns

// Unless the register is `open`, the sample stands in for it, or nothing while it's `opening`.
pub type Access = opening | open | unreadable | refused

type Contents = nothing | bytes(List<u8>)

pub var access = Access.opening
pub var film = Register("")
pub var is_unsaved = false

// What was on disk when this tab last took it in or saved.
var last_seen = Contents.nothing

// Each step is a whole register, which can be megabytes.
var history = undo.History<Register>.new(max_steps: 30)

live other_tabs = storage.watch(disk.key, on.outside_change: hear_other_tab())

pub live can_undo = @history.can_undo()
pub live can_redo = @history.can_redo()
pub live standings = @film.standings()

pub fn unreadable_bytes() -> List<u8>? {
  if @access == :unreadable and @last_seen is :bytes(bytes) { bytes } else { none }
}

pub fn today() -> Date { locale.local_date(Clock.now()) else time.date(Clock.now()) }

fn read_disk() -> Contents? {
  match await Disk.read() {
    :found(bytes) => Contents.bytes(bytes)
    :missing => Contents.nothing
    else => none
  }
}

task open {
  _turn = await turns.wait(:reading)
  match await read_disk() {
    some(found) => take_in(found)
    none => (@film, @access) = (sample.film(), :refused)
  }
}

action hear_other_tab() {
  overlap if running

  _turn = await turns.wait(:reading)
  _ = await catch_up()
}

// Undo starts over, since it would otherwise erase another tab's change.
fn take_in(take found: Contents) {
  saved: Register? = match found {
    :nothing => sample.film()
    :bytes(bytes) => if bytes.utf8() is some(text) { register.from_json(text) } else { none }
  }

  @access = if saved is none { :unreadable } else { :open }
  @film = saved else sample.film()
  @last_seen = found
  @history.clear()
}

// Takes in what another tab has saved, unless that would lose this tab's changes. Returns false if
// a save could erase something that this tab hasn't seen.
fn catch_up() -> Bool {
  if @access == :refused { return false }
  found = await read_disk() else return false
  if found == @last_seen { return true }
  if @is_unsaved { return false }
  take_in(found)
  true
}

// A change shows only once it's on disk, or together with the warning that it isn't.
fn save(take newer: Register, is_up_to_date: Bool) {
  bytes = json.encode(newer).into_bytes()
  is_saved = is_up_to_date and (await Disk.write(bytes)) is :saved
  if is_saved {
    if unreadable_bytes() is some(replaced) { _ = await Disk.set_aside(replaced) }
    (@last_seen, @access) = (:bytes(bytes), :open)
  }

  (@film, @is_unsaved) = (newer, not is_saved)
}

// Gives `make_change` the newest register and today's date, and saves the result unless it fails.
pub fn change(make_change: fn(edit Register, Date) fails Refusal) {
  _turn = await turns.wait(:saving)
  is_up_to_date = await catch_up()
  before = copy @film
  var changed = copy before
  make_change(edit changed, today())
  if changed == before { return }
  await save(changed, is_up_to_date)
  @history.record(before)
}

// This is for a control that has nowhere of its own to show a refusal.
pub fn change_or_warn(make_change: fn(edit Register, Date) fails Refusal) {
  await change(make_change) catch refusal { toasts.show(refusal.message, kind: :error) }
}

// This is for the answer to a question, which holds only for the register that was `seen` then.
pub fn change_as_asked(seen: Register, make_change: fn(edit Register, Date) fails Refusal) {
  await change_or_warn((newest, day) => {
    if newest != seen { fail Refusal.outdated }
    make_change(edit newest, day)
  })
}

// These two return false if there's no step to take.
pub fn step_back() -> Bool {
  _turn = await turns.wait(:saving)
  is_up_to_date = await catch_up()
  var earlier = copy @film
  if not @history.undo(edit earlier) { return false }
  await save(earlier, is_up_to_date)
  true
}

pub fn step_forward() -> Bool {
  _turn = await turns.wait(:saving)
  is_up_to_date = await catch_up()
  var later = copy @film
  if not @history.redo(edit later) { return false }
  await save(later, is_up_to_date)
  true
}
