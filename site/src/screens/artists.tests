import test_tabs { css, open_tab }

with test_tabs

test "each artist's counts leave out dropped shots" {
  tab = open_tab("/artists")
  expect tab.texts(css("tbody strong"))
    == ["Ines Duarte", "Kofi Mensah", "Priya Nair", "Tomas Berg"]
  expect tab.texts(css("tbody td")).chunks(5).map(it => it[1..4].join(" "))
    == ["4 4 0", "3 2 14", "3 2 70", "3 2 0"]
}

test "an artist is added, and a blank name is refused" {
  tab = open_tab("/artists")
  tab.click("Add an artist")
  tab.click("Save")
  expect tab.is_visible("Give it a name.")
  tab.type("Name", "Ada Lin")
  tab.click("Save")
  expect tab.texts(css("tbody strong"))[0] == "Ada Lin"
}

test "the work list follows a renaming and a removal" {
  tab = open_tab("/artists")
  tab.click("Rename Priya Nair")
  tab.type("Name", "Priya Rao")
  tab.click("Save")
  tab.click("Remove Kofi Mensah")
  tab.click("Remove")
  tab.click("Work")
  expect tab.texts(css("tbody td")).chunks(5).map(it => it[1])
    == ["Unassigned", "Tomas Berg", "Priya Rao"]
}
