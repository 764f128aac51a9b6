// Tries what's saved, in one tab and in two. storage_warnings.tests tries the warnings themselves,
// and the scripts in site/test try a slow disk and Chromium's own clearing.
import json
import random
import test_tabs { BrowserTab, css, open_tab, wait }
import ../rules/cut_list
import ../rules/frames { Span }
import ../rules/cuts { Clip }
import ../helpers {
  FakeDisk, choose, restore, save_elsewhere, saved, start_film, tally, warnings, with_old_copy,
}

with test_tabs

// Saving

// Returns the backup of a film whose shots each have eight reviewed versions and ten recuts. One
// shot is made by the rules, and its text is repeated, which is far quicker than making them all.
fn big_backup(shot_count: Size) -> Text {
  day = Date.of(2027, 1, 8) else panic("that's a date")
  var big = Register("Big Film")
  big.add_artist("Ines Duarte")
  for week in 0..10 {
    frames = Span { first: 1009, last: 1056 + 9 * week }
    big.apply_edit(0, "Week {week + 1}", [Clip { code: "CODE", frames }], 8, day)
    if week < 2 { continue }
    big.deliver("CODE", week - 1, frames.with_handles(8), "", day)
    big.review("CODE", week - 1, :approved, day)
  }

  codes = List.filled_by(shot_count, it => "S_{it.zero_pad(4)}")
  shot = `"CODE":` + json.encode(big.shots["CODE"])
  clip = json.encode(big.cuts[0]).cut('[').1?.cut(']').0 else panic("the cut has a list")
  json.encode(big)
    .replace(clip, codes.map(it => clip.replace("CODE", it)).join(","))
    .replace(shot, codes.map(it => shot.replace("CODE", it)).join(","))
}

test "a big film is saved, and so is one of twice its size" {
  set_time_limit(8m)
  shot_count = each(1500, 3000)
  backup = big_backup(shot_count)
  expect backup.size > shot_count * 4700

  tab = open_tab("/")
  restore(tab, backup)
  tab.click("Replace")
  expect warnings(tab) == [] and tally(tab) == "{shot_count} 0 0 0 0"
  tab.click("S_0007")
  tab.click("Log a delivery")
  tab.click("Log it")
  tab.click("Close")
  choose(tab, "Download a backup")
  tab.reload()
  choose(tab, "Download a backup")
  is_same = tab.downloads()[0].body == tab.downloads()[1].body
  expect is_same and tab.browser_messages() == []

  for shown in [tab, open_tab("/")] {
    expect warnings(shown) == [] and tally(shown) == "{shot_count} 0 0 0 0"
    shown.click("S_0007")
    expect shown.is_visible("Approve v009")
  }
}

test "once there's room again, the next save has the changes that failed" {
  tab = open_tab("/?shot=STM_040")
  tab.set_storage_full(true)
  tab.click("Log a delivery")
  tab.click("Log it")
  tab.set_storage_full(false)
  tab.click("Approve v002")
  tab.visit("/")
  expect tally(tab) == "11 0 1 1 1"
}

// The copy that an earlier page kept in localStorage

// Returns the sample with Week 14 applied.
fn week_14_applied() -> Text {
  var recut = sample.film()
  day = Date.of(2027, 1, 8) else panic("that's a date")
  recut.apply_edit(0, "Week 14", cut_list.read_list(sample.week_14).clips, 8, day)
  json.encode(recut)
}

test "a register that an earlier page saved opens, and never comes back over later work" {
  set_time_limit(2m)
  tab = with_old_copy(week_14_applied(), "/cuts")
  expect tab.texts(css(".edits strong"))[0] == "Week 14"
  tab.visit("/?shot=STM_050")
  tab.click("Approve v002")

  // A crash can bring the old copy back, and so can a tab that still has the earlier page.
  if each(false, true) { tab.store(:unsent, "register", week_14_applied()) }
  for _ in 0..2 {
    tab.reload()
    expect tab.attribute("Approve v002", "aria-pressed") == "true"
  }

  tab.click("Close")
  expect tally(tab) == "9 3 0 2 1" and warnings(tab) == []

  // Nor does it stand in for a later register that can't be read.
  tab.store_file("register", [0xff, 0xfe])
  tab.reload()
  tab.click("Download what was saved")
  expect tally(tab) == "10 1 1 1 1" and tab.downloads()[0].body == [0xff, 0xfe]
}

test "the old copy stays until the register has been saved in its new place" {
  tab = with_old_copy(week_14_applied(), "/cuts")
  tab.set_storage_full(true)
  tab.click("Reactivate Teaser")
  expect tab.stored(:unsent, "register") == week_14_applied()
  tab.set_storage_full(false)
  tab.click("Rename Teaser")
  tab.type("Name", "Promo")
  tab.click("Save")
  expect tab.stored(:unsent, "register") is none and warnings(tab) == []
}

test "a register that an earlier page saved opens, even if it would be refused as a backup" {
  tab = with_old_copy(week_14_applied().replace("HBR_010", "hbr_010"))
  expect tab.is_visible("hbr_010") and warnings(tab) == []
}

// Storage that's being opened, or won't open

test "the sample never shows in place of a register that's being opened" {
  tab = open_tab(each("/", "/?shot=STM_050", "/cuts"))
  save_elsewhere(tab, json.encode(Register("Night Train")))
  expect tab.title().ends_with("Night Train")
  always(() => not (tab.title() + tab.screen()).contains("Lantern"), () => tab.reload())
  expect tab.title().ends_with("Night Train")
}

test "a register that the browser wouldn't open is never saved over"
    with Disk = FakeDisk { text: week_14_applied(), is_refusing: true } {
  tab = open_tab("/cuts")
  expect tab.has_text(css(".toasts"), "This browser wouldn't open its storage")
  Disk.is_refusing = each(true, false)
  start_film(tab, "Night Train")
  expect tab.is_visible("Download them now") and Disk.text == week_14_applied()
}

test "a change isn't saved while the browser won't say what it would replace"
    with Disk = FakeDisk {} {
  tab = open_tab("/cuts")
  Disk.is_refusing = true
  tab.click("Reactivate Teaser")
  expect tab.is_visible("Download them now") and Disk.text is none
}

// Two tabs

fn decide(tab: BrowserTab, code: Str, button: Str) {
  tab.click(code)
  tab.click(button)
  tab.click("Close")
}

test "two tabs keep each other's changes, and neither can undo the other's" {
  (first, second) = (open_tab("/"), open_tab("/"))
  first.click("STM_040")
  first.click("Log a delivery")
  decide(second, "STM_050", "Approve v002")
  first.click("Log it")
  first.click("Close")
  expect (tally(first), tally(second)) == ("11 0 1 1 1", "11 0 1 1 1")
  expect second.is_disabled("Undo")
  first.press("ctrl+z")
  expect tally(second) == "11 1 0 1 1" and first.is_disabled("Undo")
}

test "Undo doesn't erase a change that this tab hasn't heard of yet" with Disk = FakeDisk {} {
  tab = open_tab("/")
  decide(tab, "STM_050", "Approve v002")
  Disk.text = Disk.text?.replace("Lantern", "Lamp")
  tab.click("Undo")
  expect tab.texts(css("h1")) == ["The Lamp Keeper"]
}

test "a tab whose save failed never erases what another tab has saved since" {
  (first, second) = (open_tab("/"), open_tab("/"))
  first.set_storage_full(true)
  decide(first, "STM_050", "Approve v002")
  decide(first, "STM_040", "Reject v001")
  first.click("Undo")
  first.set_storage_full(false)
  decide(second, "HBR_020", "Reject v001")
  theirs = saved(second)

  match each(0..3) {
    0 => decide(first, "STM_050", "Reject v002")
    1 => first.click("Undo")
    else => first.click("Redo")
  }

  expect theirs is not none and saved(second) == theirs
  expect tally(second) == "9 1 1 2 1" and first.is_visible("Download them now")
}

type Side = left | right
type Step = add_cut(Side) | undo(Side) | redo(Side) | reload(Side) | set_full(Bool) | clear

const sample_cuts: List<Text> = ["Feature", "Trailer", "Teaser"]

// The names of the cuts that a tab shows, and those that were saved when it last looked, if any.
data TabModel {
  shown: List<Text>,
  last_seen: List<Text>?,
  earlier: List<List<Text>> = [],
  later: List<List<Text>> = [],
  has_warning: Bool = false,
}

fn TabModel.new(on_disk: List<Text>?) -> TabModel {
  TabModel { shown: on_disk else sample_cuts, last_seen: on_disk }
}

data BrowserModel { on_disk: List<Text>? = none, tabs: List<TabModel>, is_full: Bool = false }

fn BrowserModel.save(edit self, side: Side) {
  edit own = @tabs[Int(side)]
  own.has_warning = @is_full or own.last_seen != @on_disk
  if own.has_warning or own.shown == @on_disk { return }
  (@on_disk, own.last_seen) = (own.shown, own.shown)
  if not @tabs[1 - Int(side)].has_warning { @tabs[1 - Int(side)] = TabModel(@on_disk) }
}

fn take_step(edit model: BrowserModel, tabs: [BrowserTab], step: Step, new_name: Str) {
  match step {
    :add_cut(side) => {
      tabs[Int(side)].click("Add a cut")
      tabs[Int(side)].type("Name", new_name)
      tabs[Int(side)].click("Save")
      edit own = model.tabs[Int(side)]
      own.earlier.push(own.shown)
      own.later.clear()
      own.shown.push(new_name)
      model.save(side)
    }
    :undo(side) => {
      edit own = model.tabs[Int(side)]
      names = own.earlier.pop() else return
      tabs[Int(side)].click("Undo")
      own.later.push(replace(edit own.shown, names))
      model.save(side)
    }
    :redo(side) => {
      edit own = model.tabs[Int(side)]
      names = own.later.pop() else return
      tabs[Int(side)].click("Redo")
      own.earlier.push(replace(edit own.shown, names))
      model.save(side)
    }
    :reload(side) => {
      tabs[Int(side)].reload()
      model.tabs[Int(side)] = TabModel(model.on_disk)
    }
    :set_full(is_full) => {
      for tab in tabs { tab.set_storage_full(is_full) }
      model.is_full = is_full
    }
    :clear => {
      for tab in tabs { tab.store_file("register", none) }
      model.on_disk = none
      for edit own in model.tabs {
        if own.last_seen.take() is not none { own.has_warning = own.shown != sample_cuts }
      }
    }
  }
}

fn expect_as_modeled(steps: [Step]) {
  tabs = [open_tab("/cuts"), open_tab("/cuts")]

  // Nothing may depend on the 5 MB that a site has for text.
  tabs[0].store(:local, "filler", "x".repeat(5_235_000))

  var model = BrowserModel { tabs: List.filled(2, TabModel(none)) }
  for number, step in steps {
    take_step(edit model, tabs, step, "{number}")
    for at, tab in tabs {
      expect tab.texts(css("article h2")) == model.tabs[at].shown
      expect tab.is_visible("Download them now") == model.tabs[at].has_warning
      expect tab.is_disabled("Undo") == model.tabs[at].earlier.is_empty()
    }
  }
}

test "what's saved outlasts a reload and shows in every tab, and a tab that couldn't save says so" {
  set_time_limit(4m)
  var rng = random.new(each(0..6)), steps = List<Step>(), is_full = false
  for _ in 0..30 {
    side = Side.all[rng.below(2)]
    step: Step = match rng.below(9) {
      0..=2 => :add_cut(side)
      3 | 4 => :undo(side)
      5 => :redo(side)
      6 => :reload(side)
      7 => :clear
      else => :set_full(not is_full)
    }

    if step is :set_full(now) { is_full = now }
    steps.push(step)
  }

  expect_as_modeled(steps)
}

// Storage that's cleared

test "after storage is cleared, the first tab to save wins, and only the sample needs no warning" {
  set_time_limit(4m)
  steps: List<Step> = each(
    [:add_cut(:left), :clear, :add_cut(:right), :add_cut(:left)],
    [:add_cut(:left), :clear, :reload(:right), :add_cut(:right), :undo(:left)],
    [:add_cut(:left), :undo(:left), :clear, :redo(:left)],
    [:add_cut(:left), :set_full(true), :add_cut(:left), :clear, :set_full(false), :undo(:left)],
  )
  expect_as_modeled(steps)
}

test "a tab keeps its film when the browser's storage is cleared, and its next change saves it" {
  set_time_limit(2m)
  tab = open_tab("/?shot=STM_050")
  tab.click("Approve v002")
  tab.click("Close")
  tab.store_file("register", none)
  expect tally(tab) == "11 1 0 1 1"
  tab.click("Download them now")
  downloaded = register.from_backup(tab.downloads()[0].text())
  expect downloaded?.shots.get("STM_050")?.version(2)?.review == :approved

  other = open_tab("/")
  expect tally(other) == "10 1 1 1 1" and warnings(other) == []
  tab.click("HBR_020")
  tab.click("Reject v001")
  expect warnings(tab) == []
  tab.reload()
  expect tally(tab) == "10 1 0 2 1" and tally(other) == "10 1 0 2 1"
}

test "a tab notices within a second that storage has been cleared, even if it isn't told"
    with Disk = FakeDisk { text: week_14_applied() } {
  tab = open_tab("/cuts")
  wait(each(0s, 1m))
  expect warnings(tab) == []
  Disk.text = none
  wait(1s)
  expect tab.is_visible("Download them now") and tab.texts(css(".edits strong"))[0] == "Week 14"
}
