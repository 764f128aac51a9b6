// Reading and saving the register take time, so they're done in turns, in the order asked for.
import browser
import runs { OnExit }

// A turn for saving also keeps every other tab from saving.
pub type Purpose = reading | saving

var last_asked = 0
var last_granted = 0
var unfinished = Map<Int, Purpose>()

pub live is_saving = @unfinished.any((_, purpose) => purpose == :saving)

// Waits for a turn, which lasts until the result is dropped.
pub fn wait(purpose: Purpose) -> OnExit {
  @last_asked += 1
  turn = @last_asked
  @unfinished[turn] = purpose
  ending = on_exit(() => _ = @unfinished.swap_remove(turn))
  grant(turn, purpose)
  await until @last_granted == turn
  ending
}

action grant(turn: Int, purpose: Purpose) {
  queue if running

  // A browser has no locks for a page that's served over plain http, or that may not store
  // anything.
  if purpose == :saving and window.is_secure_context {
    _ = await navigator.locks.request("register", _ => await run_turn(turn)) catch _ { none }
  }

  if @last_granted != turn { await run_turn(turn) }
}

fn run_turn(turn: Int) {
  @last_granted = turn
  await until not @unfinished.has(turn)
}
