// One shot's panel, which opens over any screen.
import icons { Icon }
import locale
import widgets/dialog
import ../parts/labels { StatusBadge }
import ../parts/words
import ../rules/shots { Entry, Shot }
import ../rules/standing { Standing }
import ../state/opened
import ../state/store
import ./chart { Chart }
import ./versions { Versions }

pub view ShotPanel(shot: Shot) {
  live standing = Standing(shot, store.film.cuts)
  live artist = store.film.artist_name(shot.brief.artist) else "Unassigned"

  <dialog.Sheet side={:right} class="panel" aria-label="Shot {shot.code}" on.close={opened.close()}>
    <div class="stack sections">
      <div>
        <div class="row">
          <h2 class="shot-code">{shot.code}</h2>
          <StatusBadge status={@standing.status}/>
          <button class="ghost icon end" aria-label="Close" autofocus on.click={opened.close()}>
            <Icon name={icons.x}/>
          </button>
        </div>
        <p class="muted">
          {[shot.brief.description, @artist].filter(it => not it.is_empty()).join(" · ")}
        </p>
      </div>
      <div class="stack">
        <p class="verdict" role="status">{words.verdict(@standing)}</p>
        <Chart shot={shot} all_cuts={store.film.cuts}/>
      </div>
      <Versions shot={shot} expected={@standing.job?.deliver else @standing.available}/>
      <History entries={shot.history}/>
    </div>
  </dialog.Sheet>
}

view History(entries: [Entry]) {
  <section class="stack">
    <h3>"History"</h3>
    <ol class="history">
      for i, entry in entries.reversed() key i {
        <li>
          <time class="muted">{locale.date(entry.day)}</time>
          <span class.milestone={entry.event is :status_changed(..)}>
            {words.event(entry.event)}
          </span>
        </li>
      }
    </ol>
  </section>
}
