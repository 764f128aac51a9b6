import json
import test_tabs { css, open_tab }
import ./helpers { choose, restore, saved, start_film, tally }

with test_tabs

test "a new film is empty on every screen, and its first list adds its shots" {
  tab = open_tab("/")
  start_film(tab, "Night Train")
  expect tab.is_visible("There are no shots yet")
  tab.click("Work")
  expect tab.has_text(css("main"), "There's nothing to do.")
  tab.click("Artists")
  expect tab.is_visible("There are no artists yet.")
  tab.click("Cuts")
  expect tab.is_visible("This cut has no list yet.")
  tab.click("New edit")
  tab.type("Cut list", "A 101 110\nB 101 101")
  tab.type("Handles for new shots", "12")
  tab.click("Apply Edit 1")
  expect tab.texts(css(".total")) == ["2 jobs, 59 frames to make"]
}

test "a new film's name is trimmed, and Undo brings the old film back" {
  set_time_limit(2m)
  tab = open_tab("/cuts")
  start_film(tab, "  Night Ferry  ")
  expect register.from_json(saved(tab) else "")?.title == "Night Ferry"
  expect tab.texts(css("article h2")) == ["Feature"]
  tab.click("Shots")
  tab.click("Undo")
  expect tally(tab) == "10 1 1 1 1" and not tab.is_disabled("Redo")
  tab.click("STM_050")
  tab.click("Approve v002")
  tab.click("Close")
  expect tab.is_disabled("Redo")
}

test "a backup brings a film back" {
  tab = open_tab("/")
  choose(tab, "Download a backup")
  start_film(tab, "Night Train")
  restore(tab, tab.downloads()[0].text())
  expect tab.is_visible("Replace Night Train with The Lantern Keeper?")
  tab.click("Replace")
  expect tally(tab) == "10 1 1 1 1"
}

test "a film isn't replaced if the question is canceled" {
  tab = open_tab("/")
  start_film(tab, "Night Train")
  if each(true, false) {
    choose(tab, "Load the sample film")
  } else {
    restore(tab, json.encode(sample.film()))
  }

  tab.click("Cancel")
  expect tab.texts(css("h1")) == ["Night Train"]
}

test "a file that isn't a whole register is refused" {
  tab = open_tab("/")
  restore(
    tab,
    each(
      "A 1 2",
      `{"title": "Some other file"}`,
      json.encode(sample.film()).replace(`"HBR_010":`, `"X":`),
    ),
  )
  expect tab.is_visible("That file isn't a backup of a shot register.")
}

test "a backup with a code in small letters, or an artist who isn't there, is refused" {
  tab = open_tab("/")
  choose(tab, "Download a backup")
  backup = tab.downloads()[0].text()
  restore(
    tab,
    each(
      backup.replace("HBR_010", "hbr_010"),
      backup.replace(`matte painting","artist":1`, `matte painting","artist":5`),
    ),
  )
  expect tab.is_visible("That file isn't a backup of a shot register.")
  tab.click("Cancel")
  choose(tab, "Download a backup")
  expect tab.downloads()[1].text() == backup
}

test "a new film with no name doesn't replace the old one" {
  tab = open_tab("/")
  start_film(tab, " ")
  tab.click("Cancel")
  expect tally(tab) == "10 1 1 1 1"
}

test "a new film is refused if another tab has changed the old one since the form was opened" {
  set_time_limit(2m)
  (first, second) = (open_tab("/"), open_tab("/?shot=STM_050"))
  choose(first, "Start a new film")
  first.type("Name", "Night Train")
  second.click("Approve v002")
  for _ in 0..2 {
    first.click("Save")
    expect first.texts(css("form .alert.danger")) == [register.Refusal.outdated.message]
  }

  for tab in [first, second] {
    expect tab.texts(css("h1")) == ["The Lantern Keeper"] and tally(tab) == "11 1 0 1 1"
  }

  first.click("Cancel")
  start_film(first, "Night Train")
  for tab in [first, second] { expect tab.texts(css("h1")) == ["Night Train"] }
}
