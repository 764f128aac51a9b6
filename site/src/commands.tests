import test_tabs { BrowserTab, css, open_tab }
import ./helpers { FakeDisk, saved, tally }
import ./state/disk { Disk }

with test_tabs

fn decide(tab: BrowserTab, code: Str, button: Str) {
  tab.click(code)
  tab.click(button)
  tab.click("Close")
}

test "a whole edit is undone and redone in one step" {
  tab = open_tab("/")
  tab.click("Compare Week 14")
  tab.click("Apply Week 14")
  tab.click("Shots")
  tab.click("Undo")
  expect tally(tab) == "10 1 1 1 1" and tab.is_disabled("Undo")
  tab.click("Redo")
  expect tally(tab) == "8 3 1 2 1" and tab.is_disabled("Redo")
}

test "two tabs keep each other's changes, and neither can undo the other's" {
  (first, second) = (open_tab("/"), open_tab("/"))
  first.click("STM_040")
  first.click("Log a delivery")
  decide(second, "STM_050", "Approve v002")
  first.click("Log it")
  first.click("Close")
  expect (tally(first), tally(second)) == ("11 0 1 1 1", "11 0 1 1 1")
  expect second.is_disabled("Undo")
  first.press("ctrl+z")
  expect tally(second) == "11 1 0 1 1" and first.is_disabled("Undo")
}

test "Undo doesn't erase a change that this tab hasn't heard of yet" with Disk = FakeDisk {} {
  tab = open_tab("/")
  decide(tab, "STM_050", "Approve v002")
  Disk.text = Disk.text?.replace("Lantern", "Lamp")
  tab.click("Undo")
  expect tab.texts(css("h1")) == ["The Lamp Keeper"]
}

test "a tab whose save failed never erases what another tab has saved since" {
  (first, second) = (open_tab("/"), open_tab("/"))
  first.set_storage_full(true)
  decide(first, "STM_050", "Approve v002")
  decide(first, "STM_040", "Reject v001")
  first.click("Undo")
  first.set_storage_full(false)
  decide(second, "HBR_020", "Reject v001")
  theirs = saved(second)

  match each(0..3) {
    0 => decide(first, "STM_050", "Reject v002")
    1 => first.click("Undo")
    else => first.click("Redo")
  }

  expect theirs is not none and saved(second) == theirs
  expect tally(second) == "9 1 1 2 1" and first.is_visible("Download them now")
}

test "a shot is found from any screen by its description" {
  tab = open_tab("/cuts")
  tab.press("ctrl+k")
  tab.type(css("dialog input"), "whale")
  tab.press("enter")
  expect tab.address() == "/cuts?shot=STM_060"
}

test "Undo goes back 30 steps, and starts over after a reload" {
  set_time_limit(2m)
  tab = open_tab("/?shot=STM_050")
  for step in 0..31 {
    tab.click(if step % 2 == 0 { "Approve v002" } else { "Reject v002" })
  }

  tab.click("Close")
  for _ in 0..30 { tab.press("ctrl+z") }

  // Only the first approval is left.
  expect tally(tab) == "11 1 0 1 1" and tab.is_disabled("Undo")
  tab.click("Redo")
  tab.reload()
  expect tally(tab) == "10 1 0 2 1" and tab.is_disabled("Undo") and tab.is_disabled("Redo")
}
