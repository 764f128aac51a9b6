// The screen on which a new cut list is pasted, compared and applied.
import router
import uploads
import widgets/dialog
import widgets/toasts
import ../layout { Layout }
import ../parts/pasting { OpenButton, PasteField, Problems }
import ../parts/words
import ../rules/cut_list
import ../rules/cuts { Cut }
import ../rules/frames { Frame }
import ../rules/recut
import ../rules/shots
import ../state/store
import ./comparison { Comparison }

// These are outside the screen's view, so that a list outlasts a look at another screen.
var chosen_cut: Size? = 0
var list = ""
var typed_label = ""
var handles: Frame? = shots.usual_handles

// The last list that the page filled in, which it could fill in again.
var given_list = ""

pub live has_own_list = not @list.is_blank() and @list != @given_list
live reading = cut_list.read_list(@list)

// This is none if the cut has been retired since it was chosen, or the film has been replaced. The
// list then waits for another choice, since it would be wrong for any other cut.
live active_cut: Cut? = if @chosen_cut is some(index)
    and store.film.cuts.get(index) is some(cut)
    and cut.is_active {
  cut
} else {
  none
}

live changes: List<recut.Change> = if @active_cut is not none
    and @chosen_cut is some(index)
    and @handles is some(handles) {
  recut.compare(store.film.shots, store.film.cuts, index, @reading.clips, handles)
} else {
  []
}

fn fill_in(text: Str) { (@list, @given_list) = (text, text) }

task leave_replaced_film {
  run while store.replacements > 0
  restart on store.replacements

  if @has_own_list {
    (@chosen_cut, @given_list) = (none, "")
  } else {
    fill_in("")
    @chosen_cut = store.film.cuts.find_where(it => it.is_active)
  }
}

// Opens the screen with this list for this cut.
pub action start(cut: Size, text: Text) {
  skip if running

  replacements_seen = store.replacements
  if @has_own_list
      and not await dialog.confirm(
        "Discard the list under New edit?",
        detail: "It hasn't been applied.",
        accept: "Discard it",
        is_destructive: true,
      ) {
    return
  }

  if store.replacements != replacements_seen {
    store.warn_of(:outdated)
    return
  }

  fill_in(text)
  (@chosen_cut, @typed_label) = (cut, "")
  router.push("/edit")
}

action open_file(file: File) {
  restart if running

  @list = await pasting.text_of(file) else return
}

fn apply(label: Str, new_handles: Frame) {
  // The fields can change during the wait.
  cut = @chosen_cut else return
  (text, clips) = (copy @list, copy @reading.clips)
  is_done =
    await store.change_or_warn((film, day) => film.apply_edit(cut, label, clips, new_handles, day))
  if not is_done { return }

  toasts.show("{label} is now in the register.", kind: :success)
  if @list == text { fill_in("") }
  @typed_label = ""
  router.push("/work")
}

view NewEdit() at "/edit" in Layout {
  <title>"New edit · {store.film.title}"</title>
  <header>
    <hgroup>
      <h1>"Compare a new edit"</h1>
      <p>"Paste the whole list for one cut. Nothing changes until you apply it."</p>
    </hgroup>
  </header>
  <div class="desk">
    <ListFields/>
    <div class="stack results">
      match @active_cut {
        none => <p class="empty">"Choose an active cut to compare the list with."</p>
        some(_) if not @reading.problems.is_empty() => <Problems
          title="{@reading.problems.size.with_noun("line", "lines")} can't be read"
          advice="Leaving a line out could drop a shot by mistake, so the comparison waits for every line."
          problems={@reading.problems}
        />
        some(cut) if @reading.clips.is_empty() => <Instructions cut={cut}/>
        some(cut) => if @handles is some(handles) {
          label: Text = if @typed_label.is_blank() {
            words.next_label(cut)
          } else {
            @typed_label.trim()
          }
          <Comparison
            cut={cut}
            label={label}
            clips={@reading.clips}
            on.apply={await apply(label, handles)}
            changes={@changes}
          />
        } else {
          <p class="empty" role="alert">"Give the handles for new shots, or 0 for none."</p>
        }
      }
    </div>
  </div>
}

view ListFields() {
  <uploads.DropZone
    class="stack fields"
    on.files={if value.first() is some(file) { open_file(file) }}
  >
    <div class="pair">
      <label>
        "Cut"
        <select value={edit @chosen_cut}>
          if @chosen_cut is none { <option value="" disabled>"Choose a cut"</option> }
          for index, cut in store.film.cuts key index {
            <option value="{index}" disabled={not cut.is_active}>
              if cut.is_active { "{cut.name}" } else { "{cut.name} (retired)" }
            </option>
          }
        </select>
      </label>
      <label>
        "Name of this edit"
        <input placeholder={@active_cut.map(it => words.next_label(it))} value={edit @typed_label}/>
      </label>
    </div>
    <PasteField text={edit @list} label="Cut list" problems={@reading.problems}/>
    <div class="pair">
      <label>"Handles for new shots" <input inputmode="numeric" value={edit @handles}/></label>
      <OpenButton on.open={open_file(value)}/>
    </div>
  </uploads.DropZone>
}

view Instructions(cut: Cut) {
  <div class="card stack">
    <h2>"One line for each use of a shot"</h2>
    <p>
      "Give the shot's code, its first frame and its last frame. Both are counted, so 1009 to 1056 is 48 frames. Any of these will do:"
    </p>
    <pre>"HBR_020 1009 1056\nHBR_020 1009-1056\nHBR_020, 1009, 1056, 48"</pre>
    <p>
      "Cells from a spreadsheet work too, in any order, under headings such as Shot, Cut In and Cut Out. A frame count is checked if there is one."
    </p>
    if not cut.clips.is_empty() {
      <div>
        <button on.click={fill_in(cut_list.write_list(cut.clips))}>
          "Start from the current list"
        </button>
      </div>
    }
  </div>
}
