// Every shot in the register, in a table.
import fields
import extra/data_table { DataTable, FilterOption }
import ../parts/frame_bar { BarKey, FrameBar }
import ../parts/labels { ShotLink, StatusBadge }
import ../parts/words
import ../rules/cuts
import ../rules/frames
import ../rules/shots { Shot, Status }
import ../rules/standing { Standing }
import ../state/store

data Row { code: Text, description: Text, status: Status, artist: Text, cuts: Text, count: Int }
pub Row is fields.Fields

const columns = [
  data_table.column("code", "Shot", cell_class: "wrap", also_shows: ["description"]),
  data_table.column(
    "status",
    "Status",
    options: Status.all.map(it => FilterOption { value: it.name, label: it.label }),
    cell_class: "card-top",
  ),
  data_table.column("artist", "Artist", filter: true),
  data_table.column("cuts", "Used in", cell_class: "wrap"),
  data_table.column("count", "Frames"),
  data_table.column("coverage", "Coverage", has_data: false),
  data_table.column("handles", "Head / tail", numeric: true, has_data: false),
]

fn row_for(shot: Shot, standing: Standing) -> Row {
  Row {
    code: shot.code,
    description: shot.brief.description,
    status: standing.status,
    artist: store.film.artist_name(shot.brief.artist) else "Unassigned",
    cuts: cuts.names_using(store.film.cuts, shot.code).join(", "),
    count: frames.count(standing.used),
  }
}

pub view ShotTable() {
  live rows =
    store.film.shots.values().filter_map(it => row_for(it, try store.standings.get(it.code)))
  live table = data_table.table(@rows, row => row.code, columns, default_sort: "code")

  <DataTable table={@table} label="Shots">
    view buttons() { <BarKey/> }
    view cell(row, field) {
      standing = store.standings.get(row.code) else return
      match field {
        "code" => <div class="shot">
          <ShotLink code={row.code}/><small class="muted">{row.description}</small>
        </div>
        "status" => <StatusBadge status={row.status}/>
        "coverage" => <FrameBar standing={standing}/>
        "handles" => "{words.handles(standing)}"
        else => "{@table.cell_text(row, field)}"
      }
    }
  </DataTable>
}
