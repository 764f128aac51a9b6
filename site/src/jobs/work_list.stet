// A table of jobs that can be copied or downloaded, and the screen that has every open job.
import browser
import icons { Icon }
import extra/data_table
import widgets/toasts
import ../layout { Layout }
import ../parts/labels { ShotLink }
import ../rules/work { Job }
import ../state/store
import ./lines

const columns = [
  data_table.column("code", "Shot"),
  data_table.column("artist", "Artist", filter: true),
  data_table.column("instruction", "To do", cell_class: "wrap"),
  data_table.column("range", "Deliver", has_data: false),
  data_table.column("new_frames", "New frames"),
]

view Work() at "/work" in Layout {
  live jobs = store.standings.values().filter_map(it => it.job)

  <title>"Work · {store.film.title}"</title>
  <header>
    <hgroup>
      <h1>"Work to do"</h1>
      <p>
        "Every shot that's in an active cut and isn't approved. An extension includes a fresh handle."
      </p>
    </hgroup>
  </header>
  if @jobs.is_empty() {
    <p class="empty">"There's nothing to do. No shot in an active cut lacks an approval."</p>
  } else {
    <WorkList title="{store.film.title}, work to do" jobs={@jobs}/>
  }
}

// The total, the message and the file all follow the table's search and filter.
pub view WorkList(title: Str, jobs: [Job]) {
  live table = data_table.table(lines.lines_for(jobs, store.film), line => line.code, columns)
  live shown = @table.matching_rows()

  action copy_message() {
    skip if running

    if await Clipboard.write(lines.as_message(title, @shown)) {
      toasts.show("Copied, with a paragraph for each artist.", kind: :success)
    } else {
      toasts.show("This browser wouldn't copy it. Download it instead.", kind: :error)
    }
  }

  <div class="stack">
    <div class="row">
      <strong class="total">{lines.total(@shown)}</strong>
      <button class="end" on.click={copy_message()}>
        <Icon name={icons.clipboard}/>"Copy as a message"
      </button>
      <button on.click={Files.download(File([lines.as_csv(@shown)], "{title}.csv"))}>
        <Icon name={icons.download}/>"Download CSV"
      </button>
    </div>
    <data_table.DataTable table={@table} label="Jobs">
      view cell(line, field) {
        match field {
          "code" => <ShotLink code={line.code}/>
          "range" => "{line.deliver.text()}"
          else => "{@table.cell_text(line, field)}"
        }
      }
    </data_table.DataTable>
  </div>
}
