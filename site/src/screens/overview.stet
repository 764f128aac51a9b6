// The first screen, which shows where every shot stands.
import icons { Icon }
import ../layout { Layout }
import ../rules/shots { Status }
import ../shot/brief_form { BriefForm }
import ../state/store
import ./shot_table { ShotTable }

const counted: List<Status> = [:approved, :needs_extension, :in_review, :in_progress, :dropped]

view Overview() at "/" in Layout {
  var is_adding = false

  <title>"Shots · {store.film.title}"</title>
  <header>
    <hgroup>
      <h1>{store.film.title}</h1>
      <p>
        "A shot stays approved only while one approved version has every frame that the cuts use."
      </p>
    </hgroup>
    <button on.click={@is_adding = true}><Icon name={icons.plus}/>"Add a shot"</button>
  </header>
  <dl class="tally">
    for status in counted {
      <div class="tone-{status.name}">
        <dt>{status.label}</dt>
        <dd>"{store.standings.count((_, it) => it.status == status)}"</dd>
      </div>
    }
  </dl>
  <ShotTable/>
  if @is_adding {
    <BriefForm key="new" shot={none} on.close={@is_adding = false}/>
  }
}
