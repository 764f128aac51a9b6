import test_tabs { BrowserTab, css, open_tab, wait }

with test_tabs

fn open_draft() -> BrowserTab {
  tab = open_tab("/")
  tab.click("Compare Week 14")
  tab.click("Extra work (4)")
  tab
}

test "the draft has each extension and new shot, and says what was already owed" {
  tab = open_draft()
  expect tab.texts(css("tbody td")).chunks(5).map(it => it.join(" | ")) == [
    "STM_020 | Kofi Mensah | Extend v003: tail 1089–1109 | 1001–1109 | 21",
    "STM_040 | Kofi Mensah | Extend v001: tail 1045–1058 | 1001–1058 | 14",
    "STM_070 | Unassigned | Make the whole shot | 1001–1060 | 60",
    "TWR_010 | Ines Duarte | Extend v001: head 987–1000 | 987–1106 | 14",
  ]
  expect tab.texts(css(".total")) == ["4 jobs, 109 frames to make"]
  expect tab.is_visible("This includes 14 frames already owed before this edit.")
}

test "the draft is copied as a message" {
  tab = open_draft()
  tab.click("Copy as a message")
  expect tab.copied()?.lines() == [
    "The Lantern Keeper, Feature, Week 14",
    "4 jobs, 109 frames to make",
    "",
    "Ines Duarte",
    "- TWR_010: Extend v001: head 987–1000. Deliver 987–1106 (14 new).",
    "",
    "Kofi Mensah",
    "- STM_020: Extend v003: tail 1089–1109. Deliver 1001–1109 (21 new).",
    "- STM_040: Extend v001: tail 1045–1058. Deliver 1001–1058 (14 new).",
    "",
    "Unassigned",
    "- STM_070: Make the whole shot. Deliver 1001–1060 (60 new).",
  ]
}

test "the work screen has every open job, and its total and file follow a search" {
  tab = open_tab("/work")
  expect tab.texts(css("tbody .shot-code")) == ["STM_040", "STM_050", "TWR_020"]
  expect tab.is_visible("Review v002")
  expect tab.texts(css(".total")) == ["3 jobs, 84 frames to make"]
  tab.type(css("input[type=search]"), "priya")
  wait(1s)
  expect tab.texts(css(".total")) == ["1 job, 70 frames to make"]
  tab.click("Download CSV")
  expect tab.downloads()[0].text().lines()[1..]
    == ["TWR_020,Priya Nair,Make the whole shot,1001,1070,70"]
}

test "a job leaves the list when its shot is approved" {
  tab = open_tab("/work")
  tab.click("STM_050")
  tab.click("Approve v002")
  tab.click("Close")
  expect tab.address() == "/work"
  expect tab.texts(css("tbody .shot-code")) == ["STM_040", "TWR_020"]
}
