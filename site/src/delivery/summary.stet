// What a delivery sheet would do, before it's applied.
import fields
import extra/data_table
import ../parts/labels { ShotLink }
import ../rules/deliveries { Effect }
import ../rules/frames
import ../rules/preview { NamedVersion, Preview, ShotChange, VersionChange }
import ../rules/shots { version_name }

// `position` is the shot's place in the preview.
data Row { position: Int, code: Text }
pub Row is fields.Fields

// No column sorts, so that the lost approvals stay first.
const columns = [
  data_table.column("code", "Shot", sortable: false),
  data_table.column("status", "Status", cell_class: "wrap", has_data: false),
  data_table.column("versions", "Versions", cell_class: "wrap", has_data: false),
]

pub view Summary(shown: Preview, on.apply) {
  live gained = shown.changes.count(it => it.gains_approval())
  live lost = shown.changes.count(it => it.loses_approval())
  live new_shots = shown.changes.filter(it => it.before is none).map(it => it.code)

  <div class="row">
    if shown.changes.is_empty() and shown.still_rejected.is_empty() {
      <h2>"The register already has all of this sheet."</h2>
    } else if shown.changes.is_empty() {
      <h2>"This sheet changes nothing."</h2>
    } else {
      <h2>"This sheet changes {shown.changes.size.with_noun("shot", "shots")}."</h2>
      <button class="primary end" on.click={await on.apply()}>"Apply the sheet"</button>
    }
  </div>
  <dl class="tally">
    for effect in Effect.all {
      <Count
        label={effect.label}
        count={shown.effects.count(it => it == effect)}
        class="tone-{effect.name}"
      />
    }
    <Count label="Approvals gained" count={@gained} class="tone-approved"/>
    <Count label="Approvals lost" count={@lost} class="tone-needs_extension"/>
    <Count
      label="Short versions"
      count={shown.changes.sum(it => it.short_count())}
      class="tone-needs_extension"
    />
  </dl>
  <StillRejected versions={shown.still_rejected}/>
  <Added noun="shot" names={@new_shots}/>
  <Added noun="artist" names={shown.new_artists}/>
  if not shown.changes.is_empty() { <Changes changes={shown.changes}/> }
}

view Count(label: Str, count: Int, ...div) {
  <div ...><dt>{label}</dt><dd>{count.with_commas()}</dd></div>
}

view StillRejected(versions: [NamedVersion]) {
  if versions.is_empty() { return }
  <div class="card stack still-rejected">
    <p>
      <strong>"{versions.size.with_noun("version stays", "versions stay")} rejected. "</strong>
      "A sheet never approves a rejected version. If the house is right, open the shot and approve it by hand."
    </p>
    <ul>
      for version in versions key (version.code, version.number) row_height 21 {
        <li><ShotLink code={version.code}/> " {version_name(version.number)}"</li>
      }
    </ul>
  </div>
}

view Added(noun: Str, names: [Text]) {
  if names.is_empty() { return }
  <p class="added">
    <strong>"Adds {names.size.with_noun(noun, "{noun}s")}: "</strong>{names.join(", ")}
  </p>
}

view Changes(changes: [ShotChange]) {
  live rows = List.filled_by(changes.size, it => Row { position: it, code: changes[it].code })
  live table = data_table.table(@rows, row => row.code, columns)

  <data_table.DataTable table={@table} label="Changed shots">
    view cell(row, field) {
      change = changes.get(row.position) else return
      match field {
        "code" => <ShotLink code={change.code}/>
        "status" => <StatusChange change={change}/>
        else => <ul>
          for version in change.versions.reversed() { <VersionLine version={version}/> }
        </ul>
      }
    }
  </data_table.DataTable>
}

view StatusChange(change: ShotChange) {
  <div class="movement">"{change.before?.label else "New shot"} → {change.after.label}"</div>
  if change.loses_approval() {
    <span class="badge toned tone-needs_extension">"Approval lost"</span>
  } else if change.gains_approval() {
    <span class="badge toned tone-approved">"Approval gained"</span>
  }
}

view VersionLine(version: VersionChange) {
  <li>
    <strong>{version_name(version.number)}</strong>
    match version.was {
      some(was) => " {was.name} → {version.now.name}"
      none => " new, {version.now.name}"
    }
    if not version.missing.is_empty() {
      " "
      <span class="badge toned tone-needs_extension">
        "Short of {frames.text(version.missing)}"
      </span>
    }
  </li>
}
