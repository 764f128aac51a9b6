import json
import test_tabs { BrowserTab, css, open_tab }
import ../rules/register { Refusal }
import ../rules/sample
import ../helpers { correct, history, saved, tally, verdict }

with test_tabs

test "an extension is delivered, approved, and still there after a reload" {
  tab = open_tab("/?shot=STM_040")
  tab.click("Log a delivery")
  expect (tab.value("First frame"), tab.value("Last frame")) == ("1001", "1058")
  expect tab.texts(css("output")) == ["58 frames"]
  tab.type("Note", "Longer strike")
  tab.click("Log it")
  expect verdict(tab) == "v002 has every frame in use, and is awaiting review."
  expect tab.texts(css(".versions small"))[0].ends_with("Kofi Mensah · Longer strike")
  tab.click("Approve v002")
  tab.reload()
  expect verdict(tab) == "v002 has every frame in use, with 8 spare at the head and 8 at the tail."
  tab.click("Close")
  expect tally(tab) == "11 0 1 1 1"
}

test "approving just the missing frames doesn't approve the shot" {
  tab = open_tab("/?shot=STM_040")
  tab.click("Log a delivery")
  tab.type("First frame", "1045")
  tab.click("Log it")
  tab.click("Approve v002")
  expect verdict(tab) == "v001 lacks 6 frames in use: 1045–1050."
}

test "a backward or blank range is refused, and a canceled form logs nothing" {
  tab = open_tab("/?shot=STM_040")
  tab.click("Log a delivery")
  tab.type("Last frame", each("1000", ""))
  tab.click("Log it")
  expect tab.is_visible(forms.bad_range)
  tab.click("Cancel")
  expect tab.count(css(".versions li")) == 1
}

test "reopening or rejecting the only approved version takes the approval away" {
  tab = open_tab("/?shot=HBR_020")
  tab.click("Reopen v001")
  expect verdict(tab) == "v001 has every frame in use, and is awaiting review."
  tab.click("Reject v001")
  expect verdict(tab) == "Nothing usable has been delivered yet. The order has every frame in use."
}

test "a double click approves a version once" {
  tab = open_tab("/?shot=STM_050")
  tab.double_click("Approve v002")
  expect history(tab)[..3] == ["In review → Approved", "v002 approved.", "In progress → In review"]
}

test "a delivery's number starts one above the highest, and can be any that isn't taken" {
  set_time_limit(2m)
  tab = open_tab("/?shot=TWR_020")
  tab.click("Log a delivery")
  expect tab.value("Version number") == "1"
  tab.type("Version number", "9")
  tab.click("Log it")
  tab.click("Log a delivery")
  expect tab.value("Version number") == "10"
  for (typed, problem) in [
    ("9", "This shot already has a version with that number."),
    ("", "Give a version number from 0 to 9999."),
    ("10000", "Give a version number from 0 to 9999."),
  ] {
    tab.type("Version number", typed)
    tab.click("Log it")
    expect tab.is_visible(problem)
  }

  tab.type("Version number", "0")
  tab.click("Log it")
  expect tab.texts(css(".versions strong")) == ["v009", "v000"]
  expect verdict(tab) == "v009 has every frame in use, and is awaiting review."
}

fn typed(tab: BrowserTab) -> List<Text> {
  [tab.value("Version number"), tab.value("First frame"), tab.value("Last frame")]
}

test "a version's frames are corrected with no new review, and that's undone in one step" {
  set_time_limit(2m)
  tab = open_tab("/?shot=STM_040")
  (details, earlier) = (tab.texts(css(".versions small"))[0], history(tab))
  tab.click("Correct v001")
  expect typed(tab) == ["1", "1001", "1044"]
  tab.type("Last frame", "1058")
  tab.click("Save")
  expect tab.texts(css("dialog .badge")) == ["Approved", "Approved"]
  expect tab.texts(css(".versions small")) == [details.replace("1044", "1058")]
  expect details.ends_with("2026 · Kofi Mensah")
  expect history(tab)[..2]
    == ["Needs extension → Approved", "v001 (1001–1044) corrected to v001 (1001–1058)."]
  expect history(tab)[2..] == earlier
  tab.click("Close")
  expect tally(tab) == "11 0 1 1 1"
  tab.click("Work")
  expect tab.texts(css("td .shot-code")).sorted() == ["STM_050", "TWR_020"]
  tab.click("Undo")
  expect saved(tab) == json.encode(sample.film()) and tab.is_disabled("Undo")

  tab.click("STM_040")
  correct(tab, "v001", "1", "1001", "1047")
  tab.click("Close")
  expect tab.is_visible("Extend v001: tail 1048–1058")
}

test "a rejected version stays so under its new number, and the shot's status is left alone" {
  tab = open_tab("/?shot=HBR_010")
  earlier = history(tab)
  correct(tab, "v001", "7", "997", "1112")
  expect tab.texts(css(".versions strong")) == ["v007", "v002"]
  expect tab.texts(css("dialog .badge")) == ["Approved", "Rejected", "Approved"]
  expect history(tab)[0] == "v001 (1001–1112) corrected to v007 (997–1112)."
  expect history(tab)[1..] == earlier
}

test "a bad correction is refused in its form, and one that changes nothing records nothing" {
  set_time_limit(2m)
  tab = open_tab("/?shot=HBR_020")
  earlier = history(tab)
  tab.click("Correct v001")
  for (number, first, last, problem) in [
    ("10000", "1001", "1064", bad_number),
    ("1", "1064", "1001", forms.bad_range),
    ("v2b", "1001", "1064", bad_number),
    ("1", "1001", "", forms.bad_range),
    ("", "1001", "1064", bad_number),
  ] {
    tab.type("Version number", number)
    tab.type("First frame", first)
    tab.type("Last frame", last)
    tab.click("Save")
    expect tab.texts(css("form .alert")) == [problem] and typed(tab) == [number, first, last]
  }

  tab.type("Version number", "1")
  tab.click("Save")
  expect tab.count(css("dialog form")) == 0 and history(tab) == earlier
  tab.click("Close")
  expect tab.is_disabled("Undo") and saved(tab) is none
}

test "both forms give one problem at a time: the number, the frames, then a number that's taken" {
  set_time_limit(2m)
  (opener, accept, versions): (Text, Text, List<Text>) = each(
    ("Log a delivery", "Log it", ["v007", "v002", "v001"]),
    ("Correct v001", "Save", ["v007", "v002"]),
  )
  tab = open_tab("/?shot=HBR_010")
  tab.click(opener)
  for (number, first, last, problem) in [
    ("x", "1112", "1001", "Give a version number from 0 to 9999."),
    ("2", "1112", "1001", "Give a first frame and a last frame, in that order."),
    ("2", "1001", "1112", "This shot already has a version with that number."),
  ] {
    tab.type("Version number", number)
    tab.type("First frame", first)
    tab.type("Last frame", last)
    tab.click(accept)
    expect tab.texts(css("form .alert")) == [problem]
  }

  tab.type("Version number", "v7")
  tab.click(accept)
  expect tab.count(css("dialog form")) == 0 and tab.texts(css(".versions strong")) == versions
}

test "a frame that isn't one is never saved as the frame that was there before" {
  tab = open_tab("/?shot=HBR_020")
  correct(tab, "v001", "2", "1001", each("106x", "-5", "100000000"))
  expect tab.count(css("dialog form")) == 1 and saved(tab) is none
}

test "a correction can't take another version's number, and a canceled one is forgotten" {
  tab = open_tab("/?shot=HBR_010")
  correct(tab, "v001", "v002", "997", "1112")
  expect tab.texts(css("form .alert")) == [Refusal.number_taken.message]
  tab.click("Cancel")
  tab.click("Correct v002")
  expect typed(tab) == ["2", "1001", "1112"] and saved(tab) is none
}

test "an open correction keeps another tab's review, and doesn't overwrite its correction" {
  set_time_limit(2m)
  (first, second) = (open_tab("/?shot=STM_050"), open_tab("/?shot=STM_050"))
  first.click("Correct v002")
  second.click("Approve v002")
  first.type("First frame", "999")
  first.click("Save")
  expect verdict(second)
    == "v002 has every frame in use, with 10 spare at the head and 8 at the tail."

  first.click("Correct v002")
  correct(second, "v002", each("2", "14"), "999", "1110")
  latest = saved(second)
  first.type("First frame", "990")
  first.click("Save")
  expect first.texts(css("form .alert")) == [Refusal.outdated.message]
  expect typed(first) == ["2", "990", "1100"] and saved(first) == latest
}

// Gives TWR_020 two versions that differ only in their numbers and reviews, and starts to cut the
// rejected one short.
fn correcting_a_twin() -> BrowserTab {
  tab = open_tab("/deliveries")
  tab.type(
    "Delivery sheet",
    "Shot,Version,In,Out,Status\nTWR_020,1,1001,1070,retake\nTWR_020,2,1001,1070,final",
  )
  tab.click("Apply the sheet")
  tab.visit("/?shot=TWR_020")
  tab.click("Correct v001")
  tab.type("Last frame", "1050")
  tab
}

fn ranges(tab: BrowserTab) -> List<Text> {
  tab.texts(css(".versions small")).map(it => Text(it.cut(' ').0))
}

test "an open correction is refused once another tab has swapped its version's number" {
  set_time_limit(2m)
  (first, second) = (correcting_a_twin(), open_tab("/?shot=TWR_020"))
  correct(second, "v001", "9", "1001", "1070")
  correct(second, "v002", "1", "1001", "1070")
  correct(second, "v009", "2", "1001", "1070")
  first.click("Save")
  expect first.texts(css("form .alert")) == [Refusal.outdated.message]
  expect ranges(second) == ["1001–1070", "1001–1070"] and tally(second) == "11 1 1 0 1"
}

test "an open correction is saved after another tab has made its version just like the other" {
  set_time_limit(2m)
  (first, second) = (correcting_a_twin(), open_tab("/?shot=TWR_020"))
  second.click("Approve v001")
  first.click("Save")
  expect ranges(second) == ["1001–1070", "1001–1050"]
  expect second.texts(css(".versions .badge")) == ["Approved", "Approved"]
}
