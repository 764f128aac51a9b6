// One shot's panel, which opens over any screen.
import icons { Icon }
import locale
import router
import widgets/dialog
import ../parts/labels { StatusBadge }
import ../parts/words
import ../rules/shots { Entry, Shot }
import ../rules/standing { Standing }
import ../state/opened
import ../state/store
import ./brief_form { BriefForm }
import ./chart { Chart }
import ./versions { Versions }

pub view ShotPanel(shot: Shot) {
  var is_editing = false
  live standing = Standing(shot, store.film.cuts)
  live artist = store.film.artist_name(shot.brief.artist) else "Unassigned"

  fn remove() {
    await store.change_or_warn((film, _) => film.remove_shot(shot.code))
    opened.close()
  }

  <dialog.Sheet side={:right} class="panel" aria-label="Shot {shot.code}" on.close={opened.close()}>
    <div class="stack sections">
      <div>
        <div class="row">
          <h2 class="shot-code">{shot.code}</h2>
          <StatusBadge status={@standing.status}/>
          <button class="ghost end" on.click={@is_editing = true}>
            <Icon name={icons.pencil}/>"Edit"
          </button>
          if store.film.can_remove(shot.code) {
            <button class="ghost" on.click={await remove()}>"Remove"</button>
          }
          <button class="ghost icon" aria-label="Close" autofocus on.click={opened.close()}>
            <Icon name={icons.x}/>
          </button>
        </div>
        <p class="muted">
          {[shot.brief.description, @artist].filter(it => not it.is_empty()).join(" · ")}
        </p>
      </div>
      <div class="stack">
        if router.segments().has("edit") {
          <p class="alert">"This is how the shot stands before the new edit is applied."</p>
        } else if router.segments().has("deliveries") {
          <p class="alert">"This is how the shot stands before the sheet is applied."</p>
        }
        <p class="verdict" role="status">{words.verdict(@standing)}</p>
        <Chart shot={shot} all_cuts={store.film.cuts}/>
      </div>
      <Versions shot={shot} expected={@standing.job?.deliver else @standing.available}/>
      <History entries={shot.history}/>
    </div>
    if @is_editing {
      <BriefForm key={shot.code} shot={copy shot} on.close={@is_editing = false}/>
    }
  </dialog.Sheet>
}

view History(entries: [Entry]) {
  <section class="stack">
    <h3>"History"</h3>
    <ol class="history">
      for i, entry in entries.reversed() key i {
        <li>
          <time class="muted">{locale.date(entry.day)}</time>
          <span class.milestone={entry.event is :status_changed(..)}>
            {words.event(entry.event)}
          </span>
        </li>
      }
    </ol>
  </section>
}
