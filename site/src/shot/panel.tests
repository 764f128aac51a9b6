import json
import test_tabs { css, open_tab }
import ../rules/sample
import ../helpers { history, save_elsewhere, verdict }

with test_tabs

test "a shot opens over the table, and Close or Back puts it away" {
  tab = open_tab("/")
  tab.click("STM_040")
  expect verdict(tab) == "v001 lacks 6 frames in use: 1045–1050."
  if each(true, false) { tab.click("Close") } else { tab.back() }
  expect tab.count(css("dialog")) == 0
  expect tab.address() == "/"
}

test "the chart has a lane for each active cut and each version" {
  tab = open_tab("/?shot=TWR_010")
  expect tab.texts(css(".lane .name")) == ["Feature", "Trailer", "v001", "Ordered"]
  expect tab.texts(css(".lane small"))
    == ["1009–1098 (90)", "1050–1102 (53)", "1001–1106 (106)", "1001–1106 (106)"]
  expect tab.attribute(css(".lane.use + .lane.use .segment"), "style")
    == "left: 46.226%; width: 50%;"
  expect verdict(tab) == "v001 has every frame in use, with 8 spare at the head and 4 at the tail."

  // The retired teaser also has this one.
  tab.visit("/?shot=HBR_010")
  expect tab.texts(css(".lane .name")) == ["Feature", "v002", "v001", "Ordered"]
}

test "a dropped shot still has its whole history, newest first" {
  tab = open_tab("/?shot=STM_060")
  expect history(tab) == [
    "Approved → Dropped",
    "Feature, Week 13: cut out, after using 1009–1110.",
    "In review → Approved",
    "v001 approved.",
    "In progress → In review",
    "v001 delivered, with frames 1001–1118.",
    "Not in a cut → In progress",
    "Feature, Week 12: cut in at 1009–1110.",
    "Assigned to Kofi Mensah.",
    "Ordered as 1001–1118, including handles.",
  ]
}

test "each version's lane has its own review and its own missing frames" {
  tab = open_tab("/?shot=STM_040")
  tab.click("Log a delivery")
  tab.type("Last frame", "1048")
  tab.click("Log it")
  expect tab.attribute(css(".lane.tone-pending .fill-missing"), "style") == "left: 96%; width: 4%;"
  expect tab.attribute(css(".lane.tone-approved .fill-missing"), "style")
    == "left: 88%; width: 12%;"
}

test "a shot that a cut has isn't offered for removal, even if a backup left out its history" {
  tab = open_tab("/?shot=TWR_020")
  shot = sample.film().shots.get("TWR_020") else panic("the sample has it")
  forgetful = json.encode(Shot { ..shot, history: [] })
  save_elsewhere(tab, json.encode(sample.film()).replace(json.encode(shot), forgetful))
  expect history(tab).is_empty() and not tab.is_visible("Remove")
}
