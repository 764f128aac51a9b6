import test_tabs { css, open_tab }
import ../screens/helpers { history, tally, verdict }

with test_tabs

test "an extension is delivered, approved, and still there after a reload" {
  tab = open_tab("/?shot=STM_040")
  tab.click("Log a delivery")
  expect (tab.value("First frame"), tab.value("Last frame")) == ("1001", "1058")
  expect tab.texts(css("output")) == ["58 frames"]
  tab.type("Note", "Longer strike")
  tab.click("Log it")
  expect verdict(tab) == "v002 has every frame in use, and is awaiting review."
  expect tab.texts(css(".versions small"))[0].ends_with("Kofi Mensah · Longer strike")
  tab.click("Approve v002")
  tab.reload()
  expect verdict(tab) == "v002 has every frame in use, with 8 spare at the head and 8 at the tail."
  tab.click("Close")
  expect tally(tab) == "11 0 1 1 1"
}

test "approving just the missing frames doesn't approve the shot" {
  tab = open_tab("/?shot=STM_040")
  tab.click("Log a delivery")
  tab.type("First frame", "1045")
  tab.click("Log it")
  tab.click("Approve v002")
  expect verdict(tab) == "v001 lacks 6 frames in use: 1045–1050."
}

test "a backward or blank range is refused, and a canceled form logs nothing" {
  tab = open_tab("/?shot=STM_040")
  tab.click("Log a delivery")
  tab.type("Last frame", each("1000", ""))
  tab.click("Log it")
  expect tab.is_visible(forms.bad_range)
  tab.click("Cancel")
  expect tab.count(css(".versions li")) == 1
}

test "reopening or rejecting the only approved version takes the approval away" {
  tab = open_tab("/?shot=HBR_020")
  tab.click("Reopen v001")
  expect verdict(tab) == "v001 has every frame in use, and is awaiting review."
  tab.click("Reject v001")
  expect verdict(tab) == "Nothing usable has been delivered yet. The order has every frame in use."
}

test "a double click approves a version once" {
  tab = open_tab("/?shot=STM_050")
  tab.double_click("Approve v002")
  expect history(tab)[..3] == ["In review → Approved", "v002 approved.", "In progress → In review"]
}

test "a delivery's number starts one above the highest, and can be any that isn't taken" {
  set_time_limit(2m)
  tab = open_tab("/?shot=TWR_020")
  tab.click("Log a delivery")
  expect tab.value("Version number") == "1"
  tab.type("Version number", "9")
  tab.click("Log it")
  tab.click("Log a delivery")
  expect tab.value("Version number") == "10"
  for (typed, problem) in [
    ("9", "This shot already has a version with that number."),
    ("", "Give a version number from 0 to 9999."),
    ("10000", "Give a version number from 0 to 9999."),
  ] {
    tab.type("Version number", typed)
    tab.click("Log it")
    expect tab.is_visible(problem)
  }

  tab.type("Version number", "0")
  tab.click("Log it")
  expect tab.texts(css(".versions strong")) == ["v009", "v000"]
  expect verdict(tab) == "v009 has every frame in use, and is awaiting review."
}
