// The screen on which the effects house's delivery sheet is pasted, looked over and applied.
import router
import uploads
import widgets/toasts
import ../layout { Layout }
import ../parts/pasting { OpenButton, PasteField, Problems }
import ../rules/deliveries
import ../rules/preview { Preview }
import ../rules/register { Register }
import ../rules/sheet { Sheet }
import ../state/store
import ./summary { Summary }

// These are outside the screen's view, so that a sheet outlasts a look at another screen.
var text = ""
var is_from_another_film = false

pub live is_waiting = not @text.is_blank()

task leave_replaced_film {
  restart on store.replacements

  @is_from_another_film = @is_waiting
}

task take_changed_sheet {
  restart on @text

  @is_from_another_film = false
}

action open_file(file: File) {
  restart if running

  @text = await pasting.text_of(file) else return
}

// What was shown holds only for the register that was `seen` then.
fn apply(take seen: Register, take delivered: Sheet) {
  applied = copy @text
  is_done = await store.change_or_warn((film, day) => film.apply_sheet(delivered, day), seen: seen)
  if not is_done { return }

  toasts.show("The sheet is now in the register.", kind: :success)
  if @text == applied { @text = "" }
  router.push("/work")
}

view NewSheet() at "/deliveries" in Layout {
  live reading = sheet.read_sheet(@text)
  live problems = if @is_from_another_film {
    @reading.problems
  } else {
    (@reading.problems + deliveries.conflicts(store.film.shots, @reading.sheet)).sorted_by(
      it => it.line
    )
  }

  <title>"Deliveries · {store.film.title}"</title>
  <header>
    <hgroup>
      <h1>"Log a delivery sheet"</h1>
      <p>"Paste the effects house's sheet. Nothing changes until you apply it."</p>
    </hgroup>
  </header>
  <div class="desk">
    <uploads.DropZone
      class="stack fields"
      on.files={if value.first() is some(file) { open_file(file) }}
    >
      <PasteField text={edit @text} label="Delivery sheet" problems={@problems}/>
      <OpenButton on.open={open_file(value)}/>
    </uploads.DropZone>
    <div class="stack results">
      if @is_from_another_film {
        <div class="empty">
          <p>"This sheet was here before the film was replaced."</p>
          <button on.click={@is_from_another_film = false}>
            "Compare it with {store.film.title}"
          </button>
        </div>
      } else if not @problems.is_empty() {
        <Problems
          title="{@problems.size.with_noun("line has", "lines have")} a problem"
          advice="None of the sheet can be applied until every line is right."
          problems={@problems}
        />
      } else if @reading.sheet.rows.is_empty() {
        <Instructions/>
      } else {
        <Results film={store.film} delivered={@reading.sheet}/>
      }
    </div>
  </div>
}

view Results(film: Register, delivered: Sheet) {
  var today = store.today()

  // A sheet is only refused for its conflicts, which are shown in place of this view.
  live shown: Preview? = Preview(film, delivered, @today) catch _ { none }

  if @shown is some(shown) {
    <Summary shown={shown} on.apply={await apply(film, delivered)}/>
  }
}

view Instructions() {
  <div class="card stack">
    <h2>"One row for each version"</h2>
    <p>
      "The header names the shot, the version and both frames, in any order. Status, Artist and Note are optional."
    </p>
    <pre>"Shot,Version,In,Out,Status\nHBR_020,v012,1001,1064,final"</pre>
    <p>
      "A status is approved or final, rejected or retake, or pending or blank. Rows that are already logged can stay in. Pending never undoes a review, and a rejected version is never approved."
    </p>
  </div>
}
