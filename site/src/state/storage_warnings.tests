// Tries what each warning says and offers, and when it comes and goes. store.tests tries what's
// saved.
import json
import test_tabs { BrowserTab, css, open_tab, wait }
import ../helpers { FakeDisk, save_elsewhere, saved, start_film, tally, warnings, with_old_copy }
import ../rules/register
import ../rules/sample
import ./disk { Disk }

with test_tabs

// Whether just one warning has these words, and all of it is inside a window of this size.
fn is_in_sight(tab: BrowserTab, words: Str, width: Int, height: Int) -> Bool {
  warning = css(".toast", showing: words)
  if tab.count(warning) != 1 { return false }
  box = tab.bounding_box(warning)
  0.0 <= box.x <= F64(width) - box.width and 0.0 <= box.y <= F64(height) - box.height
}

// A change that couldn't be saved

test "a change that isn't saved never shows without its warning" {
  tab = open_tab("/cuts")
  tab.set_storage_full(true)
  always(
    () => tab.is_visible("Reactivate Teaser") or tab.is_visible("Download them now"),
    () => {
      tab.click("Reactivate Teaser")
      tab.click("Download them now")
      wait(1m)
    },
  )

  expect tab.is_visible("Retire Teaser")
}

test "changes that can't be saved can still be downloaded" {
  tab = open_tab("/?shot=STM_040")
  tab.set_storage_full(true)
  tab.click("Log a delivery")
  tab.click("Log it")
  tab.click("Approve v002")
  tab.click("Close")
  tab.click("Download them now")
  expect register.from_json(tab.downloads()[0].text())?.shots.get("STM_040")?.versions.size == 2
}

test "the browser asks before changes that couldn't be saved are lost to a reload" {
  tab = open_tab("/?shot=STM_050")
  tab.set_storage_full(true)
  tab.click("Approve v002")
  tab.reload()
  expect tab.browser_messages() == ["Leave site?"]
}

test "a review far down the table that can't be saved has its warning and its download in sight" {
  set_time_limit(2m)
  width = each(1366, 390)
  tab = open_tab("/")
  tab.resize(width, 700)
  tab.set_storage_full(true)
  tab.click("STM_050")
  tab.click("Approve v002")
  for is_closed in [false, true] {
    if is_closed { tab.click("Close") }
    expect is_in_sight(tab, "couldn't save", width, 700)
    tab.click("Download them now")
    downloaded = register.from_backup(tab.downloads()[Int(is_closed)].text())
    expect downloaded?.shots.get("STM_050")?.version(2)?.review == :approved
  }

  tab.set_storage_full(false)
  tab.click("HBR_020")
  tab.click("Reject v001")
  expect not tab.is_visible("Download them now")
  tab.reload()
  expect tally(tab) == "10 1 0 2 1"
}

// A register that can't be read

// Saves the text where this page keeps the register, or where earlier pages did.
fn save_anywhere(tab: BrowserTab, text: Str) {
  if each(true, false) { save_elsewhere(tab, text) } else { tab.store(:unsent, "register", text) }
}

test "the page says so when what was saved can't be read" {
  tab = open_tab("/")
  save_anywhere(tab, "damaged")
  expect tab.has_text(css(".toasts"), "The saved register can't be read")
}

test "what was saved can be downloaded even if it can't be read, and a new film can follow it" {
  set_time_limit(2m)
  whole = json.encode(sample.film())
  damaged = each(
    whole.first_bytes(5000),
    whole.replace(`"ordered"`, `"from_a_newer_page"`),
    whole.replace(`"next_artist":5`, `"next_artist":1`),
  )

  tab = open_tab("/cuts")
  save_anywhere(tab, damaged)
  tab.reload()
  tab.click("Download what was saved")
  expect tab.downloads()[0].text() == damaged
  start_film(tab, "Night Train")
  expect register.from_json(saved(tab) else "")?.title == "Night Train"
  expect tab.stored_file("register.unread")?.text() == damaged
}

test "3 MB of text that can't be read is offered as a download, and doesn't block saves" {
  set_time_limit(2m)
  text = "x".repeat(3_000_000)
  tab = with_old_copy(text)
  expect tab.has_text(css(".toasts"), "The saved register can't be read")
  tab.click("Download what was saved")
  is_same = tab.downloads()[0].text() == text
  expect is_same
  start_film(tab, "Night Train")
  expect warnings(tab) == []
  tab.reload()
  expect tab.texts(css("h1")) == ["Night Train"] and warnings(tab) == []
}

// Every warning, alone and together

test "one save ends the warnings of both an unreadable register and a failed save" {
  set_time_limit(2m)
  tab = open_tab("/cuts")
  save_elsewhere(tab, "damaged")
  tab.reload()
  tab.set_storage_full(true)
  tab.click("Reactivate Teaser")
  expect warnings(tab).size == 2
  expect tab.is_visible("Download what was saved") and tab.is_visible("Download them now")
  tab.set_storage_full(false)
  tab.click("Rename Teaser")
  tab.type("Name", "Promo")
  tab.click("Save")
  expect warnings(tab) == []
  tab.reload()
  expect tab.texts(css("article h2")) == ["Feature", "Trailer", "Promo"]
  expect tab.texts(css(".status")) == ["Active", "Active", "Active"]
}

table Trouble | words: Str                  | download: Str? {
  unsaved     | "couldn't save"             | "Download them now"
  unreadable  | "can't be read"             | "Download what was saved"
  refused     | "wouldn't open its storage" | none
}

// Each has the presses that lead to a screen or a dialog, from the place before it.
const tour: List<List<Text>> = [
  ["New edit", "Start from the current list"],
  ["Deliveries"],
  ["Work"],
  ["Cuts"],
  ["Retire Feature"],
  ["Cancel", "Artists"],
  ["Film and backups", "Restore a backup"],
  ["Cancel", "Film and backups", "Start a new film"],
  ["Cancel", "Shots"],
  ["STM_020"],
  ["Edit"],
  ["Cancel", "Correct v001"],
  ["Cancel", "Close", "Find a shot"],
]

fn expect_usable(tab: BrowserTab, trouble: Trouble, width: Int, height: Int) {
  expect is_in_sight(tab, trouble.words, width, height)
  download = trouble.download else return
  earlier = tab.downloads().size

  // Chromium allows only ten downloads a second.
  wait(1s)
  tab.click(download)
  expect tab.downloads().size == earlier + 1 and is_in_sight(tab, trouble.words, width, height)
}

test "a warning about storage stays in sight and usable, on every screen and over every dialog"
    with Disk = FakeDisk {} {
  set_time_limit(6m)
  (width, height) = each((1366, 700), (360, 640))
  troubles: List<Trouble> =
    each([:unsaved], [:unreadable], [:refused], [:unreadable, :unsaved], [:refused, :unsaved])
  if troubles.has(:unreadable) { Disk.text = "damaged" }
  Disk.is_refusing = troubles.has(:refused)
  tab = open_tab("/cuts")
  tab.resize(width, height)
  if troubles.has(:unsaved) {
    Disk.is_refusing = true
    tab.click("Reactivate Teaser")
  }

  wait(1m)
  for presses in tour {
    for label in presses { tab.click(label) }
    if tab.count(css("dialog")) == 0 { tab.scroll_by(css("main h1"), 0.0, 9000.0) }
    for trouble in troubles { expect_usable(tab, trouble, width, height) }
  }
}
