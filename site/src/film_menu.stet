// What can be done with the register as a whole, such as backing it up or starting another.
import icons { Icon }
import uploads
import widgets/dialog
import widgets/menus
import ./parts/forms { FormDialog, NameDialog }
import ./rules/register { Register }
import ./rules/sample
import ./state/downloads
import ./state/store

type Question = name | new_film | backup

const replacement_warning =
  "This replaces the register in this browser. Download a backup first if you want to keep it."

var question: Question? = none

pub fn start_new_film() { @question = :new_film }

action replace_film(seen: Register, other: Register) {
  skip if running

  title = "Replace {seen.title} with {other.title}?"
  if await dialog.confirm(
    title,
    detail: replacement_warning,
    accept: "Replace",
    is_destructive: true,
  ) {
    await store.replace_film(seen, () => other) catch refusal { store.warn_of(refusal) }
  }
}

pub view FilmMenu() {
  <menus.Menu class="ghost icon" aria-label="Film and backups" data-tip="Film and backups">
    view label() { <Icon name={icons.ellipsis}/> }
    <menus.MenuItem on.click={@question = :name}>"Rename this film"</menus.MenuItem>
    <menus.MenuItem on.click={downloads.backup()}>"Download a backup"</menus.MenuItem>
    <menus.MenuItem on.click={@question = :backup}>"Restore a backup"</menus.MenuItem>
    <hr/>
    <menus.MenuItem on.click={start_new_film()}>"Start a new film"</menus.MenuItem>
    <menus.MenuItem on.click={replace_film(store.film, sample.film())}>
      "Load the sample film"
    </menus.MenuItem>
  </menus.Menu>
}

pub view FilmDialogs() {
  asked = @question else return

  match asked {
    :name => <NameDialog title="Rename this film" named={:film} on.close={@question = none}/>
    :new_film => <NewFilmForm on.close={@question = none}/>
    :backup => <BackupChooser/>
  }
}

view NewFilmForm(on.close) {
  var seen = store.film
  var title = ""

  fn save() {
    await store.replace_film(@seen, () => register.new_film(@title))
  }

  <FormDialog title="A new film" save={save} on.close={on.close()}>
    <p class="alert warning">{replacement_warning}</p>
    <label>"Name" <input value={edit @title}/></label>
  </FormDialog>
}

view BackupChooser() {
  var seen = store.film
  var is_refused = false

  action restore(files: List<File>) {
    restart if running

    file = files.first() else return
    text = (await Files.read_text(file)) else ""
    other = register.from_backup(text) else {
      @is_refused = true
      return
    }

    @question = none
    replace_film(@seen, other)
  }

  <dialog.Dialog aria-label="Choose a backup" on.close={@question = none}>
    <uploads.DropZone class="stack" on.files={restore(value)}>
      <h2>"Choose a backup"</h2>
      <p>"Choose a file that was downloaded from this page, or drop it here."</p>
      if @is_refused {
        <p class="alert danger" role="alert">"That file isn't a backup of a shot register."</p>
      }
      <div class="row">
        <button class="end" on.click={@question = none}>"Cancel"</button>
        <uploads.FileButton
          class="primary"
          accept=".json"
          multiple={false}
          on.files={restore(value)}
        >
          "Choose a file"
        </uploads.FileButton>
      </div>
    </uploads.DropZone>
  </dialog.Dialog>
}
