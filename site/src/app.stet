// A register of visual effects shots, which checks each new edit against the delivered frames.
import calls { CallError }
import ./edit/new_edit
import ./jobs/work_list
import ./layout { Layout }
import ./screens/artists
import ./screens/cut_cards
import ./screens/overview

view NotFound(error: CallError) at else in Layout {
  <title>"Not found"</title>
  <div class="empty"><h1>{error.message}</h1><a href="/">"Back to the shots"</a></div>
}
