import json
import test_tabs { BrowserTab, css, open_tab }
import ../rules/sample
import ../screens/helpers { history, tally }

with test_tabs

const case_1 = """
  Shot,Version,First,Last,Status
  STM_040,v007,1001,1058,final
  STM_050,2,1001,1100,Approved
  twr_020,V12,1001,1070,
  HBR_020,1,1001,1064,pending
  """

fn paste(tab: BrowserTab, text: Str) {
  tab.click("Deliveries")
  tab.type("Delivery sheet", text)
}

fn with_sheet(text: Str) -> BrowserTab {
  tab = open_tab("/")
  paste(tab, text)
  tab
}

// Returns each job's shot and what's to be done.
fn jobs(tab: BrowserTab) -> List<Text> {
  tab.click("Work")
  tab.texts(css("tbody td")).chunks(5).map(it => "{it[0]}: {it[2]}")
}

fn counts(tab: BrowserTab) -> Text {
  tab.click("Shots")
  tally(tab)
}

test "a sheet is shown, applied once, and undone in one step" {
  set_time_limit(2m)
  tab = with_sheet(case_1)
  expect tab.texts(css(".tally dt")) == [
    "New versions", "Changed reviews", "Already known", "Approvals gained", "Approvals lost",
    "Short versions",
  ]
  expect tally(tab) == "2 1 1 2 0 0"
  expect tab.texts(css(".movement"))
    == ["Needs extension → Approved", "In review → Approved", "In progress → In review"]
  expect tab.texts(css("td .badge")) == ["Approval gained", "Approval gained"]
  expect tab.texts(css("td li"))
    == ["v007 new, approved", "v002 pending → approved", "v012 new, pending"]

  // Nothing has changed yet, and the sheet waits.
  expect counts(tab) == "10 1 1 1 1"
  tab.click("HBR_020")
  earlier = history(tab)
  tab.click("Close")
  tab.click("Deliveries")
  tab.click("Apply the sheet")
  expect jobs(tab) == ["TWR_020: Review v012"] and counts(tab) == "12 0 1 0 1"
  tab.click("HBR_020")
  expect history(tab) == earlier and tab.texts(css("dialog .badge"))[0] == "Approved"
  tab.click("Close")

  paste(tab, case_1)
  expect tally(tab) == "0 0 4 0 0 0" and not tab.is_visible("Apply the sheet")
  tab.click("Undo")
  expect helpers.saved(tab) == json.encode(sample.film()) and tab.is_disabled("Undo")
}

test "a lost approval comes first, and a short version gives the frames that it lacks" {
  tab = with_sheet(
    "Shot,Version,In,Out,Status\nSTM_040,2,1040,1058,approved\nTWR_010,1,1001,1106,retake\nTWR_010,4,1001,1100,approved"
  )
  expect tally(tab) == "2 1 0 0 1 2"
  expect tab.texts(css("td .shot-code")) == ["TWR_010", "STM_040"]
  expect tab.texts(css("td .badge"))
    == ["Approval lost", "Short of 1101–1102", "Short of 1009–1039"]
  expect tab.texts(css("td li"))[..2]
    == ["v004 new, approved Short of 1101–1102", "v001 approved → rejected"]
  tab.click("Apply the sheet")
  expect jobs(tab).filter(it => it.contains("Extend"))
    == ["STM_040: Extend v001: tail 1045–1058", "TWR_010: Extend v004: tail 1101–1110"]
  expect counts(tab) == "9 2 1 1 1"
}

test "any problem stops the whole sheet" {
  tab = with_sheet("""
    Shot,Version,In,Out,Frames,Status
    HBR_020,1,1001,1070,70,approved
    HBR_030,2,1001,1052,51,
    HBR_040,2,1001,1078,78,cbb
    STM_010,v2b,1001,1136,136,
    TWR_020,1,1001,1070,70,
    twr_020,v001,1001,1070,70,
    """)
  problems = tab.texts(css(".problems li"))
  expect problems.map(it => it.first_bytes(6)) == ["Line 2", "Line 3", "Line 4", "Line 5", "Line 7"]
  expect problems[0] == "Line 2: HBR_020 v001 is logged as 1001–1064, but this row has 1001–1070."
  expect not tab.is_visible("Apply the sheet")

  tab.type("Delivery sheet", "TWR_020 1 1001 1070")
  expect tab.is_visible("1 line has a problem") and not tab.is_visible("Apply the sheet")
  tab.type("Delivery sheet", "Shot Version In Out")
  expect tab.is_visible("One row for each version") and not tab.is_visible("Apply the sheet")
}
