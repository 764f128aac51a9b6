// The page's sentences about the rules' values.
import ../rules/cuts { Cut }
import ../rules/frames { Span }
import ../rules/recut { Change }
import ../rules/shots { Event, version_name }
import ../rules/standing { Standing }

// Gives the head handle and then the tail handle, as in "8 / −6".
pub fn handles(standing: Standing) -> Text {
  (head, tail) = standing.spare() else return "—"
  "{head} / {tail}".replace("-", "−")
}

fn source(standing: Standing) -> Text {
  if standing.version is some(version) { version_name(version.number) } else { "The order" }
}

fn shortfall(standing: Standing) -> Text {
  missing = standing.missing()
  "{source(standing)} lacks {frames.in_words(frames.count(missing))} in use: {frames.text(missing)}."
}

// Says why a shot has its status.
pub fn verdict(standing: Standing) -> Text {
  match standing.status {
    :approved => {
      (head, tail) = standing.spare() else panic("an approved shot is in use")
      "{source(standing)} has every frame in use, with {head} spare at the head and {tail} at the tail."
    }
    :in_review => "{source(standing)} has every frame in use, and is awaiting review."
    :in_progress => "Nothing usable has been delivered yet. The order has every frame in use."
    :needs_extension => shortfall(standing)
    :dropped => "No active cut uses this shot. Its versions and history are kept."
    :not_cut_in => "This shot hasn't been in any cut yet."
  }
}

pub fn event(happened: Event) -> Text {
  match happened {
    :ordered(range) => "Ordered as {range.text()}, including handles."
    :assigned(artist) => "Assigned to {artist}."
    :unassigned => "No longer assigned to anyone."
    :delivered(number, range) => "{version_name(number)} delivered, with frames {range.text()}."
    :reviewed(number, :pending) => "{version_name(number)} reopened for review."
    :reviewed(number, review) => "{version_name(number)} {review.name}."
    :corrected(old_number, old_range, number, range) => "{version_name(old_number)} ({old_range.text()}) corrected to {version_name(number)} ({range.text()})."
    :recut(cut, label, before, after) => "{cut}, {label}: {new_use(before, after)}."
    :cut_switched(cut, true) => "{cut} was made active again."
    :cut_switched(cut, false) => "{cut} was retired."
    :status_changed(before, after) => "{before.label} → {after.label}"
  }
}

fn new_use(before: [Span], after: [Span]) -> Text {
  if before.is_empty() { return "cut in at {frames.text(after)}" }
  if after.is_empty() { return "cut out, after using {frames.text(before)}" }
  "recut from {frames.text(before)} to {frames.text(after)}"
}

// Says what an edit does to the frames that a shot uses.
pub fn movement(change: Change) -> Text {
  (before, after) = (frames.text(change.before.used), frames.text(change.after.used))
  if not change.kept_by.is_empty() {
    return "Out of this cut, but kept by {change.kept_by.join(" and ")}"
  }

  if after.is_empty() { return "Cut out, after using {before}" }
  if change.before.status == :dropped { return "Back in at {after}" }
  if before.is_empty() { return "Cut in at {after}" }
  if before == after { "Still uses {after}" } else { "{before} → {after}" }
}

// Suggests "Week 14" after "Week 13".
pub fn next_label(cut: Cut) -> Text {
  (stem, ending) = (cut.edits.last()?.label else "").cut_last(' ')
  number = u16.of(ending?.to_int() else -1) else return "Edit {cut.edits.size + 1}"
  "{stem} {Int(number) + 1}"
}
