// The first screen, which shows where every shot stands.
import icons { Icon }
import ../edit/new_edit
import ../film_menu
import ../layout { Layout }
import ../parts/timeline { Timelines }
import ../rules/sample
import ../rules/shots { Status }
import ../shot/brief_form { BriefForm }
import ../state/store
import ./shot_table { ShotTable }

const counted: List<Status> = [:approved, :needs_extension, :in_review, :in_progress, :dropped]

view Overview() at "/" in Layout {
  var is_adding = false

  <title>"Shots · {store.film.title}"</title>
  <header>
    <hgroup>
      <h1>{store.film.title}</h1>
      <p>
        "A shot stays approved only while one approved version has every frame that the cuts use."
      </p>
    </hgroup>
    <button on.click={@is_adding = true}><Icon name={icons.plus}/>"Add a shot"</button>
    <a class="button primary" href="/edit"><Icon name={icons.scissors}/>"Paste a cut list"</a>
  </header>
  if sample.awaits_week_14(store.film) { <Invitation/> }
  if store.film.shots.is_empty() { <FirstSteps/> } else { <Progress/> }
  if @is_adding {
    <BriefForm key="new" shot={none} on.close={@is_adding = false}/>
  }
}

view Invitation() {
  <div class="invitation row">
    <p>
      <strong>"This is a sample film, and its editor has just recut the storm."</strong>
      " See which approvals survive."
    </p>
    <button class="ghost end" on.click={film_menu.start_new_film()}>"Start your own"</button>
    <button on.click={new_edit.start(0, sample.week_14)}>
      "Compare Week 14"<Icon name={icons.arrow_right}/>
    </button>
  </div>
}

view Progress() {
  live active_cuts = store.film.cuts.filter(it => it.is_active and not it.clips.is_empty())

  <dl class="tally">
    for status in counted {
      <div class="tone-{status.name}">
        <dt>{status.label}</dt>
        <dd>"{store.standings.count((_, it) => it.status == status)}"</dd>
      </div>
    }
  </dl>
  if not @active_cuts.is_empty() { <Timelines shown={@active_cuts}/> }
  <ShotTable/>
}

view FirstSteps() {
  <div class="card stack">
    <h2>"There are no shots yet"</h2>
    <ol>
      <li>"Paste the current cut list. Each shot in it is added, with handles."</li>
      <li>"Open a shot to log its versions as they're delivered, and approve them."</li>
      <li>"When the next edit comes, paste that, and see which approvals still stand."</li>
    </ol>
  </div>
}
