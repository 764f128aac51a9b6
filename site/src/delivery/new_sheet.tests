import json
import test_tabs { BrowserTab, css, open_tab }
import ../rules/helpers as rule_helpers { day }
import ../rules/register { Refusal }
import ../rules/sample
import ../helpers { FakeDisk, choose, correct, history, restore, start_film, tally }
import ../state/disk { Disk }

with test_tabs

// For the sample film, this has two new versions, one changed review and one row already known.
const mixed_sheet = """
  Shot,Version,First,Last,Status
  STM_040,v007,1001,1058,final
  STM_050,2,1001,1100,Approved
  twr_020,V12,1001,1070,
  HBR_020,1,1001,1064,pending
  """

fn paste(tab: BrowserTab, text: Str) {
  tab.click("Deliveries")
  tab.type("Delivery sheet", text)
}

fn with_sheet(text: Str) -> BrowserTab {
  tab = open_tab("/")
  paste(tab, text)
  tab
}

// Returns each job's shot and what's to be done.
fn jobs(tab: BrowserTab) -> List<Text> {
  tab.click("Work")
  tab.texts(css("tbody td")).chunks(5).map(it => "{it[0]}: {it[2]}")
}

fn counts(tab: BrowserTab) -> Text {
  tab.click("Shots")
  tally(tab)
}

test "a sheet is shown, applied once, and undone in one step" {
  set_time_limit(2m)
  tab = with_sheet(mixed_sheet)
  expect tab.texts(css(".tally dt")) == [
    "New versions", "Changed reviews", "Already known", "Approvals gained", "Approvals lost",
    "Short versions",
  ]
  expect tally(tab) == "2 1 1 2 0 0"
  expect tab.texts(css(".movement"))
    == ["Needs extension → Approved", "In review → Approved", "In progress → In review"]
  expect tab.texts(css("td .badge")) == ["Approval gained", "Approval gained"]
  expect tab.texts(css("td li"))
    == ["v007 new, approved", "v002 pending → approved", "v012 new, pending"]

  // Nothing has changed yet, and the sheet waits.
  expect counts(tab) == "10 1 1 1 1"
  tab.click("HBR_020")
  earlier = history(tab)
  tab.click("Close")
  tab.click("Deliveries")
  tab.click("Apply the sheet")
  expect jobs(tab) == ["TWR_020: Review v012"] and counts(tab) == "12 0 1 0 1"
  tab.click("HBR_020")
  expect history(tab) == earlier and tab.texts(css("dialog .badge"))[0] == "Approved"
  tab.click("Close")

  paste(tab, mixed_sheet)
  expect tally(tab) == "0 0 4 0 0 0" and not tab.is_visible("Apply the sheet")
  tab.click("Undo")
  expect helpers.saved(tab) == json.encode(sample.film()) and tab.is_disabled("Undo")
}

test "a lost approval comes first, and a short version gives the frames that it lacks" {
  tab = with_sheet(
    "Shot,Version,In,Out,Status\nSTM_040,2,1040,1058,approved\nTWR_010,1,1001,1106,retake\nTWR_010,4,1001,1100,approved"
  )
  expect tally(tab) == "2 1 0 0 1 2"
  expect tab.texts(css("td .shot-code")) == ["TWR_010", "STM_040"]
  expect tab.texts(css("td .badge"))
    == ["Approval lost", "Short of 1101–1102", "Short of 1009–1039"]
  expect tab.texts(css("td li"))[..2]
    == ["v004 new, approved Short of 1101–1102", "v001 approved → rejected"]
  tab.click("Apply the sheet")
  expect jobs(tab).filter(it => it.contains("Extend"))
    == ["STM_040: Extend v001: tail 1045–1058", "TWR_010: Extend v004: tail 1101–1110"]
  expect counts(tab) == "9 2 1 1 1"
}

test "any problem stops the whole sheet" {
  tab = with_sheet("""
    Shot,Version,In,Out,Frames,Status
    HBR_020,1,1001,1070,70,approved
    HBR_030,2,1001,1052,51,
    HBR_040,2,1001,1078,78,cbb
    STM_010,v2b,1001,1136,136,
    TWR_020,1,1001,1070,70,
    twr_020,v001,1001,1070,70,
    """)
  problems = tab.texts(css(".problems li"))
  expect problems.map(it => it.first_bytes(6)) == ["Line 2", "Line 3", "Line 4", "Line 5", "Line 7"]
  expect problems[0] == "Line 2: HBR_020 v001 is logged as 1001–1064, but this row has 1001–1070."
  expect not tab.is_visible("Apply the sheet")

  tab.type("Delivery sheet", "TWR_020 1 1001 1070")
  expect tab.is_visible("1 line has a problem") and not tab.is_visible("Apply the sheet")
  tab.type("Delivery sheet", "Shot Version In Out")
  expect tab.is_visible("One row for each version") and not tab.is_visible("Apply the sheet")
}

test "a rejected version stays so, and is named even when there's nothing to apply" {
  set_time_limit(2m)
  rows = "Shot,Version,In,Out,Status\nSTM_050,2,1001,1100,final\nSTM_040,2,1001,1058,final"
  tab = open_tab("/?shot=STM_050")
  tab.click("Reject v002")
  tab.click("Close")
  paste(tab, rows)
  expect tally(tab) == "1 0 1 1 0 0" and tab.texts(css(".still-rejected li")) == ["STM_050 v002"]
  expect tab.texts(css(".still-rejected strong")) == ["1 version stays rejected."]
  tab.click("Apply the sheet")
  expect counts(tab) == "11 0 0 2 1"

  paste(tab, rows)
  expect tally(tab) == "0 0 2 0 0 0" and tab.texts(css(".still-rejected li")) == ["STM_050 v002"]
  expect tab.is_visible("This sheet changes nothing.") and not tab.is_visible("Apply the sheet")
  tab.click("STM_050")
  tab.click("Approve v002")
  expect tab.texts(css("dialog .badge"))[0] == "Approved"
  tab.click("Close")
  expect tab.count(css(".still-rejected")) == 0
  expect tab.is_visible("The register already has all of this sheet.")
  expect counts(tab) == "12 0 0 1 1"
}

test "the newest version is the highest number, in whatever order they arrive" {
  set_time_limit(2m)
  tab = open_tab("/")
  for number in [9, 5] {
    paste(tab, "Shot Version In Out\nTWR_020 {number} 1001 1070")
    tab.click("Apply the sheet")
  }

  expect jobs(tab).has("TWR_020: Review v009")
  tab.click("TWR_020")
  expect tab.texts(css(".versions strong")) == ["v009", "v005"]
  tab.click("Log a delivery")
  expect tab.value("Version number") == "10"
  tab.type("Version number", "5")
  tab.click("Log it")
  expect tab.is_visible(Refusal.number_taken.message)
  tab.type("Version number", "7")
  tab.click("Log it")
  tab.click("Close")
  expect jobs(tab).has("TWR_020: Review v009")
  tab.click("TWR_020")
  tab.click("Approve v005")
  tab.click("Close")

  if each(true, false) {
    tab.reload()
  } else {
    choose(tab, "Download a backup")
    start_film(tab, "Night Train")
    restore(tab, tab.downloads()[0].text())
    tab.click("Replace")
  }

  tab.visit("/?shot=TWR_020")
  expect tab.texts(css(".versions strong")) == ["v009", "v007", "v005"]
  expect tab.texts(css(".versions .badge")) == ["Awaiting review", "Awaiting review", "Approved"]
  tab.click("Log a delivery")
  expect tab.value("Version number") == "10"
}

test "a sheet from a file adds a shot and an artist, and leaves other shots with theirs" {
  set_time_limit(2m)
  cells = """
    Shot,Version,In,Out,Status,Artist,Note
    CAV_010,3,1001,1060,final,Comp Team,"bats
    added"
    CAV_010,2,997,1050,retake,kofi mensah
    TWR_020,1,1001,1070,,Comp Team
    """
  tab = open_tab("/deliveries")
  tab.add_file("sheet.tsv", "text/plain", cells.replace(",", "\t").bytes)
  tab.drop_files(css(".drop-zone"), ["sheet.tsv"])
  expect tally(tab) == "3 0 0 0 0 0"
  expect tab.texts(css(".added")) == ["Adds 1 shot: CAV_010", "Adds 1 artist: Comp Team"]
  tab.click("Apply the sheet")

  tab.visit("/?shot=CAV_010")
  expect tab.texts(css("dialog .badge")) == ["Not in a cut", "Approved", "Rejected"]
  expect history(tab).last_items(2)
    == ["Assigned to Comp Team.", "Ordered as 997–1060, including handles."]
  details = tab.texts(css(".versions small"))
  expect details[0].ends_with("Comp Team · bats added") and details[1].ends_with("Kofi Mensah")
  tab.click("Edit")
  expect tab.value("Handles at each end") == "8"

  tab.visit("/?shot=TWR_020")
  expect tab.is_visible("Spiral stair, set extension · Priya Nair")
  expect tab.texts(css(".versions small"))[0].ends_with("Comp Team")

  tab.visit("/edit")
  tab.type("Cut list", "CAV_010 1009 1064")
  tab.click("Apply Week 14")
  expect jobs(tab).has("CAV_010: Extend v003: tail 1061–1072")
}

test "a sheet of 12,000 rows approves 1,500 shots" {
  set_time_limit(6m)
  codes = List.filled_by(1500, it => "S_{it.zero_pad(4)}")
  rows = codes.flat_map(code => List.filled_by(8, it => {
    "{code},{it + 1},1001,1064,{if it == 7 { "final" } else { "retake" }}"
  }))

  tab = open_tab("/edit")
  start_film(tab, "Big Film")
  tab.paste("Cut list", codes.map(it => "{it} 1009 1056").join("\n"))
  tab.click("Apply Edit 1")
  tab.click("Deliveries")
  tab.paste("Delivery sheet", "Shot,Version,In,Out,Status\n{rows.join("\n")}")
  expect tally(tab) == "12,000 0 0 1,500 0 0"
  tab.click("Apply the sheet")
  tab.reload()
  expect counts(tab) == "1500 0 0 0 0" and tab.browser_messages() == []
}

test "a waiting sheet is shown afresh when another tab reviews one of its versions" {
  tab = with_sheet(mixed_sheet)
  open_tab("/?shot=STM_050").click("Approve v002")
  expect tally(tab) == "2 0 2 1 0 0"
}

test "a sheet isn't applied to a register other than the one that it was shown for"
    with Disk = FakeDisk {} {
  tab = with_sheet(mixed_sheet)
  var other = sample.film()
  other.review("STM_050", 2, :rejected, day)
  (Disk.text, Disk.film_id) = (json.encode(other), "sample")
  tab.click("Apply the sheet")
  expect Disk.text == json.encode(other) and tab.is_visible(Refusal.outdated.message)
  expect tab.texts(css("td li")) == ["v007 new, approved", "v012 new, pending"]
  expect tally(tab) == "2 0 2 1 0 0"
  tab.click("Apply the sheet")
  expect counts(tab) == "11 0 1 1 1"
}

test "a sheet that was waiting when the film was replaced isn't compared until it's asked for" {
  tab = with_sheet(mixed_sheet)
  start_film(tab, "Night Train")
  expect tab.value("Delivery sheet") == mixed_sheet and not tab.is_visible("Apply the sheet")
  if each(true, false) {
    tab.click("Compare it with Night Train")
  } else {
    tab.type("Delivery sheet", "{mixed_sheet}\n")
  }

  expect tally(tab) == "4 0 0 0 0 0" and tab.is_visible("Apply the sheet")
}

test "a waiting sheet goes by a version that's corrected meanwhile" {
  set_time_limit(2m)
  tab = with_sheet(
    "Shot,Version,In,Out,Status\nHBR_020,1,1001,1070,final\nTWR_020,1,1001,1070,final"
  )
  expect tab.texts(css(".problems li")).map(it => it.first_bytes(6)) == ["Line 2"]
  tab.click("Shots")
  tab.click("HBR_020")
  correct(tab, "v001", "1", "1001", "1070")
  tab.click("Close")
  tab.click("Deliveries")
  expect tally(tab) == "1 0 1 1 0 0"
  tab.click("Apply the sheet")
  expect counts(tab) == "11 1 1 0 1"
}

test "a corrected number is the version's from then on, and its old one is free" {
  set_time_limit(2m)
  tab = open_tab("/?shot=STM_050")
  correct(tab, "v002", "14", "1001", "1100")
  tab.click("Log a delivery")
  expect tab.value("Version number") == "15"
  tab.click("Cancel")
  tab.click("Close")
  expect jobs(tab).has("STM_050: Review v014")

  paste(tab, "Shot,Version,In,Out,Status\nSTM_050,2,1001,1090,retake\nSTM_050,14,1001,1100,final")
  expect tally(tab) == "1 1 0 1 0 0"
  tab.click("Apply the sheet")
  match each("at once", "reloaded", "restored") {
    "reloaded" => tab.reload()
    "restored" => {
      choose(tab, "Download a backup")
      start_film(tab, "Night Train")
      restore(tab, tab.downloads()[0].text())
      tab.click("Replace")
    }
    else => {}
  }

  tab.click("Shots")
  tab.click("STM_050")
  expect tab.texts(css(".versions strong")) == ["v014", "v002", "v001"]
  expect tab.texts(css(".versions .badge")) == ["Approved", "Rejected", "Rejected"]
  expect history(tab).has("v002 (1001–1100) corrected to v014 (1001–1100).")
}

test "a retake after a two-line note costs its shot the approval, and adds no shot" {
  set_time_limit(2m)
  pasted = """
    Date,Shot,Version,In,Out,Notes,Status,Frames,Head,Tail
    8 Jan,HBR_020,1,1001,1064,"Matte edge.
    Redo the sky",retake,64,8,8
    """
  tab = with_sheet(pasted.replace(",", each("\t", ",", ";")))
  expect tally(tab) == "0 1 0 0 1 0" and tab.count(css(".added")) == 0
  tab.click("Apply the sheet")
  expect counts(tab) == "9 1 1 2 1"
}

test "two ditto marks between tabs don't swallow the retake between them" {
  tab = with_sheet(
    "Shot\tVersion\tIn\tOut\tArtist\tStatus\tNote\nHBR_020\t1\t1001\t1064\t\"\tretake\t\""
  )
  expect tally(tab) == "0 1 0 0 1 0" and tab.count(css(".added")) == 0
}
