// Small pieces that several screens share.
import ../rules/shots { Status }
import ../state/opened

pub view StatusBadge(status: Status) {
  <span class="badge toned tone-{status.name}">{status.label}</span>
}

pub view ShotLink(code: Str) {
  <button type="button" class="link shot-code" on.click={opened.open(code)}>{code}</button>
}
