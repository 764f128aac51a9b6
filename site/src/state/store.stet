// The register that's saved in this browser. Every change goes through `change`.
import locale
import storage
import time { Date }
import extra/undo
import widgets/toasts
import ../rules/register { Refusal, Register }
import ../rules/sample

const key = "register"

// Each step is a whole register, which can be megabytes.
var history = undo.History<Register>.new(max_steps: 30)

// The area `:unsent` is the one that survives a browser's crash. Undo starts over after another
// tab's change, since it would otherwise erase that.
live slot = storage.slot(
  key,
  sample.film(),
  from_text: register.from_json,
  area: :unsent,
  shows_notice: false,
  on.outside_change: @history.clear(),
)

pub live film = @slot.value
pub live is_unsaved = @slot.has_failed
pub live is_unreadable = @slot.is_unreadable
pub live can_undo = @history.can_undo()
pub live can_redo = @history.can_redo()
pub live standings = @film.standings()

pub fn saved_text() -> Text? { Storage.get(:unsent, key) }

pub fn today() -> Date { locale.local_date(Clock.now()) else time.date(Clock.now()) }

// After a failed save the slot takes no value from another tab. Its `set` would erase such a value,
// and `change` goes on failing instead.
fn save(newer: Register) { @slot.change(it => it = newer) }

// Gives `make_change` the newest register and today's date, and saves the result unless it fails.
pub fn change(make_change: fn(edit Register, Date) fails Refusal) {
  @slot.read_again()
  var changed = copy @slot.value
  make_change(edit changed, today())
  if changed == @slot.value { return }
  @history.record(@slot.value)
  save(changed)
}

// This is for a control that has nowhere of its own to show a refusal.
pub fn change_or_warn(make_change: fn(edit Register, Date) fails Refusal) {
  change(make_change) catch refusal { toasts.show(refusal.message, kind: :error) }
}

// This is for the answer to a question, which holds only for the register that was `seen` then.
pub fn change_as_asked(seen: Register, make_change: fn(edit Register, Date) fails Refusal) {
  change_or_warn((newest, day) => {
    if newest != seen { fail Refusal.outdated }
    make_change(edit newest, day)
  })
}

// These two return false if there's no step to take.
pub fn step_back() -> Bool {
  @slot.read_again()
  var earlier = copy @slot.value
  if not @history.undo(edit earlier) { return false }
  save(earlier)
  true
}

pub fn step_forward() -> Bool {
  @slot.read_again()
  var later = copy @slot.value
  if not @history.redo(edit later) { return false }
  save(later)
  true
}
