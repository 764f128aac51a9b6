// Small pieces that several screens share.
import ../rules/shots { Status }
import ../state/opened
import ../state/store

pub view StatusBadge(status: Status) {
  <span class="badge toned tone-{status.name}">{status.label}</span>
}

// A new shot in an edit that hasn't been applied has no panel to open.
pub view ShotLink(code: Str) {
  if store.film.shots.has(code) {
    <button type="button" class="link shot-code" on.click={opened.open(code)}>{code}</button>
  } else {
    <span class="shot-code">{code}</span>
  }
}
