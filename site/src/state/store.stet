// The register that's saved in this browser. Every change goes through `change`.
import locale
import storage
import time { Date }
import ../rules/register { Register }
import ../rules/sample
import ../rules/standing { Standing }

// The area `:unsent` is the one that survives a browser's crash.
live slot = storage.slot("register", sample.film(), area: :unsent)

pub live film = @slot.value
pub live standings = Map.of(@film.shots.values(), it => (it.code, Standing(it, @film.cuts)))

pub fn today() -> Date { locale.local_date(Clock.now()) else time.date(Clock.now()) }

// Gives `make_change` the newest register and today's date, and saves the result unless it fails.
pub fn change<E>(make_change: pure fn(edit Register, Date) fails E) fails E {
  day = today()
  @slot.change(it => make_change(edit it, day))
}
