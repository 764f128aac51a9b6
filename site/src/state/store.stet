// The register that's saved in this browser. Every change goes through `change`.
import locale
import storage
import time { Date }
import widgets/toasts
import ../rules/register { Refusal, Register }
import ../rules/sample
import ../rules/standing { Standing }

// The area `:unsent` is the one that survives a browser's crash.
live slot = storage.slot("register", sample.film(), area: :unsent)

pub live film = @slot.value
pub live standings = Map.of(@film.shots.values(), it => (it.code, Standing(it, @film.cuts)))

pub fn today() -> Date { locale.local_date(Clock.now()) else time.date(Clock.now()) }

// Gives `make_change` the newest register and today's date, and saves the result unless it fails.
pub fn change(make_change: fn(edit Register, Date) fails Refusal) {
  @slot.read_again()
  var changed = copy @slot.value
  make_change(edit changed, today())
  @slot.set(changed)
}

// This is for a control that has nowhere of its own to show a refusal.
pub fn change_or_warn(make_change: fn(edit Register, Date) fails Refusal) {
  change(make_change) catch refusal { toasts.show(refusal.message, kind: :error) }
}
