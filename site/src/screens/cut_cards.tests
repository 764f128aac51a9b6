import test_tabs { css, open_tab }
import ../helpers { history, tally }

with test_tabs

test "retiring the last cut that has a shot asks first, and reactivating it brings the shot back" {
  tab = open_tab("/")
  tab.click("Compare Week 14")
  tab.click("Apply Week 14")
  tab.click("Cuts")
  expect tab.texts(css(".edits .muted"))[0].ends_with("1,016 frames · 3 to extend · 1 dropped")
  tab.click("Retire Trailer")
  expect tab.is_visible("Retire Trailer and drop 1 shot?")
  tab.click("Retire it")
  tab.click("Reactivate Trailer")
  tab.click("STM_030 in Trailer")
  expect history(tab)[..4] == [
    "Dropped → Approved",
    "Trailer was made active again.",
    "Approved → Dropped",
    "Trailer was retired.",
  ]
}

test "a cut stays active if the question is canceled" {
  tab = open_tab("/cuts")
  tab.click("Retire Feature")
  expect tab.is_visible("Retire Feature and drop 8 shots?")
  tab.click("Cancel")
  expect tab.texts(css(".status")) == ["Active", "Active", "Retired"]
}

test "a yes to dropping some shots doesn't drop others" {
  (first, second) = (open_tab("/cuts"), open_tab("/cuts"))
  first.click("Retire Feature")
  expect first.is_visible("Retire Feature and drop 8 shots?")
  second.click("Retire Trailer")
  first.click("Retire it")
  expect first.texts(css(".status")) == ["Active", "Retired", "Retired"]
}

test "a list isn't moved to another cut when its own is retired" {
  tab = open_tab("/cuts")
  tab.click("Edit the list of Trailer")
  expect tally(tab) == "0 0 0 0 5"
  tab.click("Cuts")
  tab.click("Retire Trailer")
  tab.click("New edit")
  expect tab.is_visible("Choose an active cut to compare the list with.")
}

test "cuts are added and renamed, and no two share a name" {
  tab = open_tab("/cuts")
  tab.click("Add a cut")
  tab.type("Name", "trailer")
  tab.click("Save")
  expect tab.is_visible("That name is already in use.")
  tab.type("Name", "TV spot")
  tab.click("Save")
  tab.click("Rename Teaser")
  tab.type("Name", "First look")
  tab.press("enter")
  expect tab.texts(css("article h2")) == ["Feature", "Trailer", "First look", "TV spot"]
}

test "a retired cut's list can be read with only a keyboard" {
  tab = open_tab("/cuts")
  tab.press_in(css("article[aria-label=Teaser] summary"), "enter")
  expect tab.texts(css("details[open] pre")) == ["HBR_010 1030 1089 TWR_040 1060 1131"]
}

test "all that a pointer can find on a cut's timeline is in a list that a key opens" {
  tab = open_tab("/cuts")
  card = "article[aria-label={each("Feature", "Trailer", "Teaser")}]"
  tips = List.filled_by(tab.count(css("{card} .clip")), at => {
    tab.attribute(css("{card} .clip:nth-child({at + 1})"), "data-tip") else panic("it has a tip")
  })

  tab.press_in(css("{card} summary"), "enter")
  expect tab.texts(css("details[open] pre")) == [tips.join(" ").replace(",", "").replace("–", " ")]
}
