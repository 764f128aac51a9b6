// The commands in the top bar, which also have keys.
import icons { Icon }
import widgets/shortcuts
import widgets/toasts
import ./film_menu { FilmMenu }
import ./state/opened
import ./state/store

pub type Command = find | undo | redo

pub const all = [
  shortcuts.Command { id: Command.find, label: "Find a shot", keys: "mod+k" },
  shortcuts.Command { id: Command.undo, label: "Undo", keys: "mod+z" },
  shortcuts.Command { id: Command.redo, label: "Redo", keys: "mod+shift+z" },
]

var is_finding = false

pub action run(command: Command) {
  overlap if running

  match command {
    :find => @is_finding = true
    :undo => if await store.step(:back) { toasts.show("The last change was undone.", duration: 2s) }
    :redo => if await store.step(:forward) {
      toasts.show("The change was made again.", duration: 2s)
    }
  }
}

pub view Tools() {
  <div class="row tools">
    <button
      class="ghost icon"
      aria-label="Find a shot"
      data-tip="Find a shot"
      on.click={run(:find)}
    >
      <Icon name={icons.search}/>
    </button>
    <button
      class="ghost icon"
      aria-label="Undo"
      data-tip="Undo"
      disabled={not store.can_undo}
      on.click={run(:undo)}
    >
      <Icon name={icons.undo_2}/>
    </button>
    <button
      class="ghost icon"
      aria-label="Redo"
      data-tip="Redo"
      disabled={not store.can_redo}
      on.click={run(:redo)}
    >
      <Icon name={icons.redo_2}/>
    </button>
    <FilmMenu/>
  </div>
}

pub view ShotFinder() {
  if @is_finding {
    choices = store.film.shots.map((code, shot) => shortcuts.Command {
      id: code,
      label: "{code} {shot.brief.description}",
    })
    <shortcuts.Palette
      commands={choices}
      on.run={opened.open(value)}
      on.close={@is_finding = false}
    />
  }
}
