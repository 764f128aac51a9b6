import test_tabs { css, open_tab }
import ./helpers { tally }

with test_tabs

test "a whole edit is undone and redone in one step" {
  tab = open_tab("/")
  tab.click("Compare Week 14")
  tab.click("Apply Week 14")
  tab.click("Shots")
  tab.click("Undo")
  expect tally(tab) == "10 1 1 1 1" and tab.is_disabled("Undo")
  tab.click("Redo")
  expect tally(tab) == "8 3 1 2 1" and tab.is_disabled("Redo")
}

test "a shot is found from any screen by its description" {
  tab = open_tab("/cuts")
  tab.press("ctrl+k")
  tab.type(css("dialog input"), "whale")
  tab.press("enter")
  expect tab.address() == "/cuts?shot=STM_060"
}

test "Undo goes back 30 steps, and starts over after a reload" {
  set_time_limit(2m)
  tab = open_tab("/?shot=STM_050")
  for step in 0..31 {
    tab.click(if step % 2 == 0 { "Approve v002" } else { "Reject v002" })
  }

  tab.click("Close")
  for _ in 0..30 { tab.press("ctrl+z") }

  // Only the first approval is left.
  expect tally(tab) == "11 1 0 1 1" and tab.is_disabled("Undo")
  tab.click("Redo")
  tab.reload()
  expect tally(tab) == "10 1 0 2 1" and tab.is_disabled("Undo") and tab.is_disabled("Redo")
}
