// The feature, its trailers and any other cuts.
import icons { Icon }
import locale
import widgets/dialog
import ../edit/new_edit
import ../layout { Layout }
import ../parts/forms { NameDialog }
import ../parts/timeline { Timelines }
import ../rules/cut_list
import ../rules/cuts { Cut }
import ../rules/frames
import ../state/store

view Cuts() at "/cuts" in Layout {
  var is_adding = false

  <title>"Cuts · {store.film.title}"</title>
  <header>
    <hgroup>
      <h1>"Cuts"</h1>
      <p>
        "Every active cut counts. Retire one that's finished with, and its frames are no longer needed."
      </p>
    </hgroup>
    <button class="primary" on.click={@is_adding = true}>
      <Icon name={icons.plus}/>"Add a cut"
    </button>
  </header>
  for index, cut in store.film.cuts key index { <CutCard index={index} cut={cut}/> }
  if @is_adding {
    <NameDialog title="A new cut" named={:new_cut} on.close={@is_adding = false}/>
  }
}

view CutCard(index: Size, cut: Cut) {
  var is_renaming = false

  action retire() {
    skip if running

    seen = copy store.film
    dropped = cuts.used_only_by(seen.cuts, index)
    detail = "No other active cut uses {locale.list(first_few(dropped))}. All versions and history will be kept."
    question = "Retire {cut.name} and drop {dropped.size.with_noun("shot", "shots")}?"
    if dropped.is_empty() or await dialog.confirm(question, detail: detail, accept: "Retire it") {
      await store.change_or_warn((film, day) => film.set_active(index, false, day), seen: seen)
    }
  }

  fn reactivate() {
    await store.change_or_warn((film, day) => film.set_active(index, true, day))
  }

  <article class="card stack" aria-label={cut.name}>
    <div class="row">
      <h2>{cut.name}</h2>
      <span class="status" class.success={cut.is_active}>
        if cut.is_active { "Active" } else { "Retired" }
      </span>
      <div class="row end">
        <button class="ghost" aria-label="Rename {cut.name}" on.click={@is_renaming = true}>
          "Rename"
        </button>
        if cut.is_active {
          <button class="ghost" aria-label="Retire {cut.name}" on.click={retire()}>"Retire"</button>
          <button
            aria-label="Edit the list of {cut.name}"
            on.click={new_edit.start(index, cut_list.write_list(cut.clips))}
          >
            "Edit the list"
          </button>
        } else {
          <button aria-label="Reactivate {cut.name}" on.click={await reactivate()}>
            "Reactivate"
          </button>
        }
      </div>
    </div>
    if cut.clips.is_empty() {
      <p class="muted">"This cut has no list yet."</p>
    } else {
      <div class.retired={not cut.is_active}><Timelines shown={[cut]}/></div>
      // The timeline's clips can only be reached with a pointer.
      <details>
        <summary>"The list"</summary>
        <pre>{cut_list.write_list(cut.clips)}</pre>
      </details>
      <ol class="edits">
        for i, past in cut.edits.reversed() key i {
          <li>
            <strong>{past.label}</strong>
            <span class="muted">
              "{locale.date(past.day)} · {frames.in_words(past.length)} · {past.extensions} to extend · {past.drops} dropped"
            </span>
          </li>
        }
      </ol>
    }
    if @is_renaming {
      <NameDialog title="Rename {cut.name}" named={:cut(index)} on.close={@is_renaming = false}/>
    }
  </article>
}

fn first_few(codes: [Text]) -> List<Text> {
  if codes.size <= 6 { codes } else { codes[..5] + ["{codes.size - 5} others"] }
}
