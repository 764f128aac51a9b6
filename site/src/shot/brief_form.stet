// The form for adding a shot, or for changing what was ordered and who has it.
import unicode
import ../parts/forms { FormDialog, Mistyped, RangeFields, TypedRange }
import ../rules/frames { Frame }
import ../rules/shots { Brief, Shot }
import ../state/opened
import ../state/store

// With no shot, it adds one.
pub view BriefForm(shot: Shot?, on.close) {
  var seen = shot
  var code = ""
  var description: Text = shot?.brief.description else ""
  var artist = shot?.brief.artist
  var range = TypedRange(shot?.brief.frames)
  var handles: Frame? = shot?.brief.handles else shots.usual_handles

  fn typed_brief() -> Brief? {
    Brief {
      frames: try @range.span(),
      handles: try @handles,
      description: unicode.trim(@description),
      artist: @artist,
    }
  }

  fn save() {
    brief = typed_brief() else fail Mistyped {
      message: if @handles is none { "Give the handles, or 0 for none." } else { forms.bad_range },
    }

    await store.change((film, day) => match @seen {
      some(existing) => film.set_brief(existing.code, existing.brief, brief, day)
      none => film.add_shot(@code, brief, day)
    })

    if shots.read_code(@code) is some(added) { opened.open(added) }
  }

  <FormDialog
    title={if shot is some(existing) { "Edit {existing.code}" } else { "A new shot" }}
    save={save}
    on.close={on.close()}
  >
    if shot is none {
      <label>"Shot code" <input placeholder="HBR_050" value={edit @code}/></label>
    }
    <label>"Description" <input value={edit @description}/></label>
    <label>
      "Assigned to"
      <select value={edit @artist}>
        <option value="">"Nobody"</option>
        for id, name in store.film.artists { <option value="{id}">{name}</option> }
      </select>
    </label>
    <RangeFields range={edit @range}/>
    <label>"Handles at each end" <input inputmode="numeric" value={edit @handles}/></label>
    if typed_brief()?.ordered() is some(ordered) {
      <p class="muted">
        "With handles, the order is {ordered.text()}, or {frames.in_words(ordered.count())}."
      </p>
    }
  </FormDialog>
}
