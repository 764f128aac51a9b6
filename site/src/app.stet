// A register of visual effects shots, which checks each new edit against the delivered frames.
import browser
import calls { CallError }
import ./delivery/new_sheet
import ./edit/new_edit
import ./jobs/work_list
import ./layout { Layout }
import ./screens/artists
import ./screens/cut_cards
import ./screens/overview
import ./state/disk { BrowserDisk, Disk }
import ./state/store
import ./state/turns

with Disk = BrowserDisk {}

// The router's own question would also hold up links and Back, which lose nothing here.
task ask_before_unloading {
  run while turns.is_saving or store.is_unsaved or new_edit.has_own_list or new_sheet.is_waiting

  window.on_beforeunload(event => event.prevent_default())
}

view NotFound(error: CallError) at else in Layout {
  <title>"Not found"</title>
  <div class="empty"><h1>{error.message}</h1><a href="/">"Back to the shots"</a></div>
}
