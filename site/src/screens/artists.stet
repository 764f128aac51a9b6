// The artists, and how much each has left to do.
import avatar { Avatar }
import fields
import icons { Icon }
import extra/data_table
import widgets/dialog
import ../layout { Layout }
import ../parts/forms { NameDialog }
import ../state/store

// `shots` leaves out those that no active cut uses.
data Row { id: Int, name: Text, shots: Int, approved: Int, to_make: Int }
pub Row is fields.Fields

const columns = [
  data_table.column("name", "Artist"),
  data_table.column("shots", "Shots in use"),
  data_table.column("approved", "Approved"),
  data_table.column("to_make", "Frames to make"),
  data_table.actions_column("Actions", width: 120),
]

fn row_for(id: Int, name: Str) -> Row {
  theirs = store.film.shots.values()
    .filter(it => it.brief.artist == id)
    .filter_map(it => store.standings.get(it.code))
  Row {
    id,
    name,
    shots: theirs.count(it => not it.used.is_empty()),
    approved: theirs.count(it => it.status == :approved),
    to_make: theirs.sum(it => it.job?.frame_count() else 0),
  }
}

action remove(id: Int, name: Text) {
  skip if running

  seen = copy store.film
  detail = "Their shots will be unassigned. The versions that they delivered will keep their name."
  if await dialog.confirm(
    "Remove {name}?",
    detail: detail,
    accept: "Remove",
    is_destructive: true,
  ) {
    await store.change_or_warn((film, day) => film.remove_artist(id, day), seen: seen)
  }
}

view Artists() at "/artists" in Layout {
  var is_adding = false
  var renaming: Row? = none
  live rows = store.film.artists.map((id, name) => row_for(id, name))
  live table = data_table.table(@rows, row => "{row.id}", columns, default_sort: "name")

  <title>"Artists · {store.film.title}"</title>
  <header>
    <hgroup>
      <h1>"Artists"</h1><p>"To give someone a shot, open the shot and choose Edit."</p>
    </hgroup>
    <button class="primary" on.click={@is_adding = true}>
      <Icon name={icons.plus}/>"Add an artist"
    </button>
  </header>
  <data_table.DataTable table={@table} label="Workload" empty="There are no artists yet.">
    view cell(row, field) {
      match field {
        "name" => <span class="row"><Avatar name={row.name}/><strong>{row.name}</strong></span>
        "actions" => {
          <button
            class="ghost icon"
            aria-label="Rename {row.name}"
            data-tip="Rename"
            on.click={@renaming = row}
          >
            <Icon name={icons.pencil}/>
          </button>
          <button
            class="ghost icon"
            aria-label="Remove {row.name}"
            data-tip="Remove"
            on.click={remove(row.id, row.name)}
          >
            <Icon name={icons.trash}/>
          </button>
        }
        else => "{@table.cell_text(row, field)}"
      }
    }
  </data_table.DataTable>
  if @is_adding {
    <NameDialog title="A new artist" named={:new_artist} on.close={@is_adding = false}/>
  }
  if @renaming is some(row) {
    <NameDialog
      key={row.id}
      title="Rename {row.name}"
      named={:artist(row.id)}
      on.close={@renaming = none}
    />
  }
}
