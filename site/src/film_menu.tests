import json
import test_tabs { BrowserTab, css, open_tab }
import ./helpers { choose, is_in_sight, restore, save_elsewhere, saved, start_film, tally }

with test_tabs

test "a new film is empty on every screen, and its first list adds its shots" {
  tab = open_tab("/")
  start_film(tab, "Night Train")
  expect tab.is_visible("There are no shots yet")
  tab.click("Work")
  expect tab.has_text(css("main"), "There's nothing to do.")
  tab.click("Artists")
  expect tab.is_visible("There are no artists yet.")
  tab.click("Cuts")
  expect tab.is_visible("This cut has no list yet.")
  tab.click("New edit")
  tab.type("Cut list", "A 101 110\nB 101 101")
  tab.type("Handles for new shots", "12")
  tab.click("Apply Edit 1")
  expect tab.texts(css(".total")) == ["2 jobs, 59 frames to make"]
}

test "a new film's name is trimmed, and Undo brings the old film back" {
  set_time_limit(2m)
  tab = open_tab("/cuts")
  start_film(tab, "  Night Ferry  ")
  expect register.from_json(saved(tab) else "")?.title == "Night Ferry"
  expect tab.texts(css("article h2")) == ["Feature"]
  tab.click("Shots")
  tab.click("Undo")
  expect tally(tab) == "10 1 1 1 1" and not tab.is_disabled("Redo")
  tab.click("STM_050")
  tab.click("Approve v002")
  tab.click("Close")
  expect tab.is_disabled("Redo")
}

test "a backup brings a film back" {
  tab = open_tab("/")
  choose(tab, "Download a backup")
  start_film(tab, "Night Train")
  restore(tab, tab.downloads()[0].text())
  expect tab.is_visible("Replace Night Train with The Lantern Keeper?")
  tab.click("Replace")
  expect tally(tab) == "10 1 1 1 1"
}

test "a film isn't replaced if the question is canceled" {
  tab = open_tab("/")
  start_film(tab, "Night Train")
  if each(true, false) {
    choose(tab, "Load the sample film")
  } else {
    restore(tab, json.encode(sample.film()))
  }

  tab.click("Cancel")
  expect tab.texts(css("h1")) == ["Night Train"]
}

test "a file that isn't a whole register is refused" {
  tab = open_tab("/")
  restore(
    tab,
    each(
      "A 1 2",
      `{"title": "Some other file"}`,
      json.encode(sample.film()).replace(`"HBR_010":`, `"X":`),
    ),
  )
  expect tab.is_visible("That file isn't a backup of a shot register.")
}

test "a backup with a code in small letters, or an artist who isn't there, is refused" {
  tab = open_tab("/")
  choose(tab, "Download a backup")
  backup = tab.downloads()[0].text()
  restore(
    tab,
    each(
      backup.replace("HBR_010", "hbr_010"),
      backup.replace(`matte painting","artist":1`, `matte painting","artist":5`),
    ),
  )
  expect tab.is_visible("That file isn't a backup of a shot register.")
  tab.click("Cancel")
  choose(tab, "Download a backup")
  expect tab.downloads()[1].text() == backup
}

test "a new film with no name doesn't replace the old one" {
  tab = open_tab("/")
  start_film(tab, " ")
  tab.click("Cancel")
  expect tally(tab) == "10 1 1 1 1"
}

test "changes that can't be saved can still be downloaded" {
  tab = open_tab("/?shot=STM_040")
  tab.set_storage_full(true)
  tab.click("Log a delivery")
  tab.click("Log it")
  tab.click("Approve v002")
  tab.click("Close")
  tab.click("Download them now")
  expect register.from_json(tab.downloads()[0].text())?.shots.get("STM_040")?.versions.size == 2
}

test "the browser asks before changes that couldn't be saved are lost to a reload" {
  tab = open_tab("/?shot=STM_050")
  tab.set_storage_full(true)
  tab.click("Approve v002")
  tab.reload()
  expect tab.browser_messages() == ["Leave site?"]
}

test "once there's room again, the next save has the changes that failed" {
  tab = open_tab("/?shot=STM_040")
  tab.set_storage_full(true)
  tab.click("Log a delivery")
  tab.click("Log it")
  tab.set_storage_full(false)
  tab.click("Approve v002")
  tab.visit("/")
  expect tally(tab) == "11 0 1 1 1"
}

// Saves the text where this page keeps the register, or where earlier pages did.
fn save_anywhere(tab: BrowserTab, text: Str) {
  if each(true, false) { save_elsewhere(tab, text) } else { tab.store(:unsent, "register", text) }
}

test "the page says so when what was saved can't be read" {
  tab = open_tab("/")
  save_anywhere(tab, "damaged")
  expect tab.has_text(css(".toasts"), "The saved register can't be read")
}

test "what was saved can be downloaded even if it can't be read, and a new film can follow it" {
  set_time_limit(2m)
  whole = json.encode(sample.film())
  damaged = each(
    whole.first_bytes(5000),
    whole.replace(`"ordered"`, `"from_a_newer_page"`),
    whole.replace(`"next_artist":5`, `"next_artist":1`),
  )

  tab = open_tab("/cuts")
  save_anywhere(tab, damaged)
  tab.reload()
  tab.click("Download what was saved")
  expect tab.downloads()[0].text() == damaged
  start_film(tab, "Night Train")
  expect register.from_json(saved(tab) else "")?.title == "Night Train"
  expect tab.stored_file("register.unread")?.text() == damaged
}

test "a review far down the table that can't be saved has its warning and its download in sight" {
  set_time_limit(2m)
  width = each(1366, 390)
  tab = open_tab("/")
  tab.resize(width, 700)
  tab.set_storage_full(true)
  tab.click("STM_050")
  tab.click("Approve v002")
  for is_closed in [false, true] {
    if is_closed { tab.click("Close") }
    expect is_in_sight(tab, "couldn't save", width, 700)
    tab.click("Download them now")
    downloaded = register.from_backup(tab.downloads()[Int(is_closed)].text())
    expect downloaded?.shots.get("STM_050")?.version(2)?.review == :approved
  }

  tab.set_storage_full(false)
  tab.click("HBR_020")
  tab.click("Reject v001")
  expect not tab.is_visible("Download them now")
  tab.reload()
  expect tally(tab) == "10 1 0 2 1"
}

test "a new film is refused if another tab has changed the old one since the form was opened" {
  set_time_limit(2m)
  (first, second) = (open_tab("/"), open_tab("/?shot=STM_050"))
  choose(first, "Start a new film")
  first.type("Name", "Night Train")
  second.click("Approve v002")
  for _ in 0..2 {
    first.click("Save")
    expect first.texts(css("form .alert.danger")) == [register.Refusal.outdated.message]
  }

  for tab in [first, second] {
    expect tab.texts(css("h1")) == ["The Lantern Keeper"] and tally(tab) == "11 1 0 1 1"
  }

  first.click("Cancel")
  start_film(first, "Night Train")
  for tab in [first, second] { expect tab.texts(css("h1")) == ["Night Train"] }
}
