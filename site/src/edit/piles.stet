// The shots of a new edit, sorted by what it does to them.
import ../parts/frame_bar { FrameBar }
import ../parts/labels { ShotLink, StatusBadge }
import ../parts/words
import ../rules/recut { Change, Outcome }

pub view Piles(changes: [Change]) {
  for outcome in Outcome.all {
    pile = changes.filter(it => it.outcome == outcome)
    if pile.is_empty() { continue }
    <section class="pile tone-{outcome.name}" aria-label={outcome.label}>
      <h2>{outcome.label}</h2>
      if outcome == :unchanged {
        <p class="row">
          for change in pile key change.shot.code { <ShotLink code={change.shot.code}/> }
        </p>
      } else {
        <ul>
          for change in pile key change.shot.code { <ChangeRow change={change}/> }
        </ul>
      }
    </section>
  }
}

view ChangeRow(change: Change) {
  <li>
    <div>
      <ShotLink code={change.shot.code}/>
      <small class="muted">{change.shot.brief.description}</small>
    </div>
    <div>
      <span class="movement">{words.movement(change)}</span>
      <small class="muted verdict">
        if change.outcome == :new_shot {
          "This isn't in the register, so it will be added. Check its spelling."
        } else {
          "{words.verdict(change.after)}"
        }
      </small>
    </div>
    <div class="result">
      <FrameBar standing={change.after} earlier={change.before.used}/>
      if change.loses_approval() {
        <span class="badge toned tone-needs_extension">"Approval lost"</span>
      } else if change.after.status == :approved {
        <span class="badge toned tone-approved">"Approval stands"</span>
      } else {
        <StatusBadge status={change.after.status}/>
      }
    </div>
  </li>
}
