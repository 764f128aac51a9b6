import json
import test_tabs { BrowserTab, css, open_tab }
import ../rules/frames { Span }
import ../rules/cuts { Clip }
import ../screens/helpers { choose, restore, start_film, tally }

with test_tabs

// Returns the backup of a film whose shots each have eight reviewed versions and ten recuts. One
// shot is made by the rules, and its text is repeated, which is far quicker than making them all.
fn big_backup(shot_count: Size) -> Text {
  day = Date.of(2027, 1, 8) else panic("that's a date")
  var big = Register("Big Film")
  big.add_artist("Ines Duarte")
  for week in 0..10 {
    frames = Span { first: 1009, last: 1056 + 9 * week }
    big.apply_edit(0, "Week {week + 1}", [Clip { code: "CODE", frames }], 8, day)
    if week < 2 { continue }
    big.review("CODE", big.deliver("CODE", frames.with_handles(8), "", day), :approved, day)
  }

  codes = List.filled_by(shot_count, it => "S_{it.zero_pad(4)}")
  shot = `"CODE":` + json.encode(big.shots["CODE"])
  clip = json.encode(big.cuts[0]).cut('[').1?.cut(']').0 else panic("the cut has a list")
  json.encode(big)
    .replace(clip, codes.map(it => clip.replace("CODE", it)).join(","))
    .replace(shot, codes.map(it => shot.replace("CODE", it)).join(","))
}

fn alerts(tab: BrowserTab) -> List<Text> { tab.texts(css("main .alert")) }

// Opens the page in a browser that holds this text where the first page saved its register.
fn with_old_copy(text: Str, address: Str = "/") -> BrowserTab {
  tab = open_tab(address)
  tab.store(:unsent, "register", text)
  tab.reload()
  tab
}

test "a big film is saved, and so is one of twice its size" {
  set_time_limit(8m)
  shot_count = each(1500, 3000)
  backup = big_backup(shot_count)
  expect backup.size > shot_count * 4700

  tab = open_tab("/")
  restore(tab, backup)
  tab.click("Replace")
  expect alerts(tab) == [] and tally(tab) == "{shot_count} 0 0 0 0"
  tab.click("S_0007")
  tab.click("Log a delivery")
  tab.click("Log it")
  tab.click("Close")
  choose(tab, "Download a backup")
  tab.reload()
  choose(tab, "Download a backup")
  is_same = tab.downloads()[0].body == tab.downloads()[1].body
  expect is_same and tab.browser_messages() == []

  for shown in [tab, open_tab("/")] {
    expect alerts(shown) == [] and tally(shown) == "{shot_count} 0 0 0 0"
    shown.click("S_0007")
    expect shown.is_visible("Approve v009")
  }
}

test "3 MB of text that can't be read is offered as a download, and doesn't block saves" {
  set_time_limit(2m)
  text = "x".repeat(3_000_000)
  tab = with_old_copy(text)
  expect tab.has_text(css("main"), "The saved register can't be read")
  tab.click("Download what was saved")
  is_same = tab.downloads()[0].text() == text
  expect is_same
  start_film(tab, "Night Train")
  expect alerts(tab) == []
  tab.reload()
  expect tab.texts(css("h1")) == ["Night Train"] and alerts(tab) == []
}
