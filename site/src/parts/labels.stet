// Small pieces that several screens share.
import ../rules/shots { Status }

pub view StatusBadge(status: Status) {
  <span class="badge toned tone-{status.name}">{status.label}</span>
}
