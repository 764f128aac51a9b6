// A register of visual effects shots, which checks each new edit against the delivered frames.
import calls { CallError }
import router
import ./edit/new_edit
import ./jobs/work_list
import ./layout { Layout }
import ./screens/artists
import ./screens/cut_cards
import ./screens/overview
import ./state/store

// The browser asks before a reload or a closed tab loses work.
live leaving =
  router.hold_before_leaving(store.is_unsaved or new_edit.has_own_list, "Leave without saving?")

// Another screen loses nothing, so a link or Back goes ahead.
task allow_moves {
  run while @leaving.is_held

  @leaving.go_on()
}

view NotFound(error: CallError) at else in Layout {
  <title>"Not found"</title>
  <div class="empty"><h1>{error.message}</h1><a href="/">"Back to the shots"</a></div>
}
