import json
import test_tabs { BrowserTab, css, open_tab }
import ../rules/register { Register }
import ../rules/sample { week_14 }
import ../helpers { FakeDisk, choose, correct, history, restore, start_film, tally }
import ../state/disk { Disk }

with test_tabs

fn with_list(text: Str) -> BrowserTab {
  tab = open_tab("/edit")
  tab.type("Cut list", text)
  tab
}

fn pile(tab: BrowserTab, outcome: recut.Outcome, part: Str) -> List<Text> {
  tab.texts(css(".pile.tone-{outcome.name} {part}"))
}

test "a pasted list is sorted into piles" {
  tab = with_list(week_14)
  expect tally(tab) == "3 1 1 4 6"
  expect pile(tab, :extension, ".shot-code") == ["STM_020", "STM_040", "TWR_010"]
  expect pile(tab, :new_shot, ".shot-code") == ["STM_070"]
  expect pile(tab, :dropped, ".shot-code") == ["HBR_030"]
  expect pile(tab, :absorbed, ".shot-code") == ["HBR_020", "HBR_040", "STM_030", "STM_060"]
  expect pile(tab, :unchanged, ".shot-code")
    == ["HBR_010", "STM_010", "STM_050", "TWR_020", "TWR_030", "TWR_040"]
}

test "README.md's example gets the answer that it shows" {
  tab = with_list("""
    HBR_010 1009 1104
    HBR_020 1009 1064
    HBR_040 1009 1070
    STM_010 1009 1128
    STM_020 1009 1101
    STM_030 1009 1050
    STM_040 1009 1050
    STM_050 1009 1092
    TWR_010 1009 1098
    TWR_020 1009 1062
    TWR_030 1005 1074
    TWR_040 1009 1132
    """)
  expect tab.is_visible("This edit costs 1 approval and 21 frames of work.")
  expect tally(tab) == "2 0 1 1 9"
  expect pile(tab, :extension, ".shot-code") == ["STM_020", "STM_040"]
  expect pile(tab, :extension, ".verdict")[0] == "v003 lacks 13 frames in use: 1089–1101."
  expect pile(tab, :dropped, ".shot-code") == ["HBR_030"]
  expect pile(tab, :absorbed, ".shot-code") == ["HBR_020"]
  tab.click("Extra work (2)")
  expect tab.is_visible("Extend v003: tail 1089–1109") and tab.is_visible("Apply Week 14")
}

test "each row says what moved, and whether the approval stands" {
  tab = with_list(week_14)
  expect tab.is_visible("This edit costs 2 approvals and 95 frames of work.")
  expect pile(tab, :extension, ".badge") == ["Approval lost", "Needs extension", "Approval lost"]
  expect pile(tab, :extension, ".verdict") == [
    "v003 lacks 13 frames in use: 1089–1101.",
    "v001 lacks 6 frames in use: 1045–1050.",
    "v001 lacks 6 frames in use: 995–1000.",
  ]
  expect pile(tab, :absorbed, ".badge") == List.filled(4, "Approval stands")
  expect pile(tab, :absorbed, ".movement") == [
    "1009–1056 → 1009–1064",
    "1009–1070 → 1003–1060",
    "Out of this cut, but kept by Trailer",
    "Back in at 1020–1090",
  ]
}

test "a waiting list is compared with a version as it's been corrected" {
  set_time_limit(2m)
  tab = with_list(week_14)
  tab.click("STM_020")
  correct(tab, "v003", "12", "1001", "1099")
  tab.click("Close")
  expect pile(tab, :extension, ".verdict")[0] == "v012 lacks 2 frames in use: 1100–1101."
}

test "nothing changes until the list is applied, and it waits while another screen is open" {
  tab = with_list(week_14)
  tab.click("Shots")
  expect tally(tab) == "10 1 1 1 1"
  tab.click("New edit")
  tab.click("Apply Week 14")
  tab.click("Shots")
  expect tally(tab) == "8 3 1 2 1"
  tab.click("STM_020")
  expect history(tab)[..2]
    == ["Approved → Needs extension", "Feature, Week 14: recut from 1009–1080 to 1009–1101."]
}

test "the same list a second time changes nothing, though the short shots are still short" {
  tab = with_list(week_14)
  tab.click("Apply Week 14")
  tab.click("New edit")
  expect tab.value("Cut list") == ""
  tab.click("Start from the current list")
  expect tally(tab) == "3 0 0 0 10"
  expect tab.is_visible("This edit costs no approvals and no extra frames.")
    and tab.is_visible("Apply Week 15")
}

test "a trailer can cost an approval, and can't drop a shot that the feature has" {
  tab = with_list("stm_010 1130-1137")
  tab.type("Cut", "Trailer")
  tab.type("Name of this edit", " Festival ")
  expect tally(tab) == "1 0 0 1 3"
  tab.click("Apply Festival")
  tab.visit("/?shot=STM_010")
  expect history(tab)[1] == "Trailer, Festival: recut from 1040–1087 to 1130–1137."
}

test "a list with a bad line can't be applied" {
  tab = with_list(week_14.replace("1003", "1OO3"))
  expect tab.texts(css(".problems li")) == ["Line 3: “1OO3” isn't a frame number."]
  expect not tab.is_visible("Apply Week 14")
  tab.type("Cut list", "Shot First Last")
  expect not tab.is_visible("Apply Week 14")
}

test "a list with a row that looks like a comment can't be applied" {
  tab = with_list("Take,Shot,In,Out\n# 3,HBR_020,1009,1056\n1,HBR_010,1009,1104")
  expect tab.texts(css(".problems li"))
    == ["Line 2: This could be a row or a comment. Remove the “#”, or the whole line."]
  expect not tab.is_visible("Apply Week 14")
}

test "a note with line breaks doesn't stop a list, and a problem has its line in the box" {
  text =
    "Shot,Note,In,Out\nHBR_010,\"add smoke\n\n# 2 is the gull\",1009,1104\nHBR_020,ok,1009,1056"
  tab = with_list(text)
  expect tab.texts(css(".caption .muted")) == ["13 clips, 940 frames", "2 clips, 144 frames"]
  tab.type("Cut list", "{text}\nHBR_030,ok,1009,10x4")
  expect tab.texts(css(".problems li")) == ["Line 6: “10x4” isn't a frame number."]
}

test "a row with a mistyped frame isn't read as part of a note" {
  tab = with_list("Shot\tIn\tOut\tNote\nHBR_010\t1009\t1104\t\"\nHBR_020\t1009\t10x4\t\"")
  expect tab.texts(css(".problems li")) == ["Line 3: “10x4” isn't a frame number."]
  expect not tab.is_visible("Apply Week 14")
}

test "a list can come from a file" {
  tab = open_tab("/edit")
  tab.add_file("list.csv", "text/csv", "Shot,Cut In,Cut Out\r\nHBR_010,1009,1104\r\n".bytes)
  tab.drop_files(css(".drop-zone"), ["list.csv"])
  expect pile(tab, :dropped, ".shot-code").size == 7
}

test "the sample's invitation compares the two edits on a timeline" {
  tab = open_tab("/")
  tab.click("Compare Week 14")
  expect tab.texts(css(".caption .muted")) == ["13 clips, 940 frames", "13 clips, 1,016 frames"]
  expect tab.name_of(css(".clip.tone-dropped")) == "HBR_030 in the current edit"
  expect tab.name_of(css(".clip.tone-new_shot")) == "STM_070 in the new edit"
  expect tab.count(css(".monitor path")) == 11

  // This clip comes after 96 + 58 + 56 + 120 + 42 frames and lasts 93, of the new edit's 1,016.
  (whole, clip) =
    (tab.bounding_box(css(".monitor svg")), tab.bounding_box("STM_020 in the new edit"))
  expect ((clip.x - whole.x) / whole.width * 1016.0).round() == 372.0
  expect (clip.width / whole.width * 1016.0).round() == 93.0
}

test "a dropped shot shows what it used, and a ribbon runs from the old place to the new" {
  tab = with_list("HBR_020 1009 1055")
  expect pile(tab, :dropped, ".movement")[0] == "Cut out, after using 1009–1104"

  // HBR_010 used 96 of its 112 frames, after a handle of 8.
  expect tab.attribute(css(".pile.tone-dropped li:first-child .fill-earlier"), "style")
    == "left: 7.143%; width: 85.714%;"

  // Of 940 frames, HBR_020 lay from 96 to 144, and now lies from 0 to 47.
  expect tab.attribute(css(".monitor path"), "d")?.replace(".0", "")
    == "M10.213 0C10.213 5 0 5 0 10H5C5 5 15.319 5 15.319 0Z"
}

test "a wrong count under a header stops the list from being applied" {
  tab = with_list("Shot,In,Out,Frames\nHBR_010,1009,1104,96\nHBR_020,1009,1057,48")
  expect tab.texts(css(".problems li"))
    == ["Line 3: 1009–1057 is 49 frames, not 48. Both the first frame and the last are counted."]
  expect not tab.is_visible("Apply Week 14")
}

test "a shot that's short at both ends has each of its frames counted once, on every screen" {
  // v001 has 1001–1064. These overlap by 5 frames, and leave a gap before the last one.
  tab = with_list("HBR_020 999 1010\nHBR_020 1006 1020\nHBR_020 1067 1067")
  expect tab.texts(css(".caption .muted"))[1] == "3 clips, 28 frames"
  expect pile(tab, :extension, ".verdict") == ["v001 lacks 3 frames in use: 999–1000, 1067."]

  // The job is 991–1000 and 1065–1075.
  expect tab.is_visible("This edit costs 1 approval and 21 frames of work.")
  tab.click("Apply Week 14")
  expect tab.texts(css(".total")) == ["1 job, 21 frames to make"]
  tab.click("Artists")
  expect tab.texts(css("tbody td")).chunks(5).map(it => it[3]) == ["0", "0", "0", "21"]
  tab.visit("/?shot=HBR_020")
  expect tab.texts(css(".lane small"))[0] == "999–1020, 1067 (23)"
}

test "a list isn't applied to a cut that another tab has just retired" with Disk = FakeDisk {} {
  tab = with_list(week_14)
  tab.click("Apply Week 14")
  tab.click("New edit")
  tab.type("Cut list", "HBR_010 1009 1104")
  retired = Disk.text?.replace(`"is_active":true`, `"is_active":false`)
  Disk.text = retired
  tab.click("Apply Week 15")
  expect tab.is_visible("That cut is retired. Make it active before you give it a new list.")
  expect Disk.text == retired
  expect tab.value("Cut list") == "HBR_010 1009 1104"
}

test "a list that was typed is only replaced by a cut's own after a yes" {
  tab = with_list("HBR_010 1009 1100")
  tab.click("Cuts")
  tab.click("Edit the list of Trailer")
  is_wanted = each(true, false)
  tab.click(if is_wanted { "Discard it" } else { "Cancel" })
  if not is_wanted { tab.click("New edit") }
  expect tab.value("Cut list").lines()[0]
    == if is_wanted { "STM_010  1040  1087" } else { "HBR_010 1009 1100" }
}

test "new shots aren't ordered with other handles than the ones that were typed" {
  tab = with_list("NEW_010 101 110")
  tab.type("Handles for new shots", "12f")
  expect not tab.is_visible("Apply Week 14")
  expect tab.is_visible("Give the handles for new shots, or 0 for none.")
}

test "the sample's list doesn't follow into a new film" {
  tab = open_tab("/")
  tab.click("Compare Week 14")
  start_film(tab, "Night Train")
  expect tab.value("Cut list") == "" and tab.texts(css("option:checked")) == ["Feature"]
}

test "a list of one's own waits for a cut to be chosen, once the film has been replaced" {
  tab = with_list("HBR_010 1030 1040")
  tab.type("Cut", "Trailer")
  expect tab.is_visible("Apply Trailer 2")
  choose(tab, "Load the sample film")
  tab.click("Replace")
  expect tab.value("Cut list") == "HBR_010 1030 1040"
  expect tab.texts(css(".results")) == ["Choose an active cut to compare the list with."]
  tab.type("Cut", "Feature")
  expect tab.is_visible("Apply Week 14")
}

type Waiting = blank | given | changed
type Way = new_film | backup | sample | undo | redo | other_tab

// Replaces the film in this way. `prepare` runs while the sample is still there.
fn replace_film(tab: BrowserTab, way: Way, prepare: fn()) {
  match way {
    :undo => {
      start_film(tab, "Night Train")
      choose(tab, "Load the sample film")
      tab.click("Replace")
    }
    :redo => {
      start_film(tab, "Night Train")
      tab.click("Undo")
    }
    else => {}
  }

  prepare()
  match way {
    :new_film => start_film(tab, "Night Train")
    :backup => restore(
      tab,
      json.encode(sample.film())
        .replace(`"Feature","is_active":true`, `"Feature","is_active":false`),
    )
    :sample => choose(tab, "Load the sample film")
    :undo => tab.click("Undo")
    :redo => tab.click("Redo")
    :other_tab => start_film(open_tab("/cuts"), "Night Train")
  }

  if way is :backup | :sample { tab.click("Replace") }
}

test "however a film is replaced, no list is compared with a cut that wasn't chosen for it" {
  set_time_limit(6m)
  (way, waiting) = (each(Way.all), each(Waiting.all))
  tab = open_tab("/edit")
  replace_film(tab, way, () => {
    tab.type("Cut", "Trailer")
    if waiting != :blank { tab.click("Start from the current list") }
    if waiting == :changed { tab.type("Cut list", "STM_010 1040 1087") }
  })

  if waiting == :changed {
    expect tab.value("Cut list") == "STM_010 1040 1087" and tab.value("Cut") == ""
    expect tab.texts(css(".results")) == ["Choose an active cut to compare the list with."]
  } else {
    // The backup's first cut is retired.
    expect tab.value("Cut list") == ""
      and tab.value("Cut") == if way == :backup { "1" } else { "0" }
  }
}

test "a list keeps its cut for as long as the film is the same one" {
  set_time_limit(3m)
  tab = open_tab("/edit")
  start_film(tab, "Night Train")
  choose(tab, "Load the sample film")
  tab.click("Replace")
  tab.type("Cut", "Trailer")
  tab.click("Start from the current list")

  changer = if each(true, false) { tab } else { open_tab("/cuts") }
  choose(changer, "Rename this film")
  changer.type("Name", "Lamp")
  changer.click("Save")
  changer.click("Undo")
  changer.click("Redo")
  choose(changer, "Load the sample film")
  changer.click("Cancel")
  start_film(changer, " ")
  changer.click("Cancel")
  expect tab.title() == "New edit · Lamp" and tab.is_visible("Apply Trailer 2")
}

test "a list isn't applied to a film that has just replaced its own" with Disk = FakeDisk {} {
  tab = with_list(week_14)
  other = json.encode(Register("Night Train"))
  Disk.text = other
  Disk.film_id = "another"
  tab.click("Apply Week 14")
  expect Disk.text == other and tab.screen().contains("changed in another tab")
  expect tab.value("Cut list") == week_14 and tab.value("Cut") == ""
}

test "a yes to a cut's list doesn't bring it into a film that has replaced that cut's" {
  tab = with_list("HBR_010 1009 1100")
  tab.click("Cuts")
  tab.click("Edit the list of Feature")
  start_film(open_tab("/cuts"), "Night Train")
  tab.click("Discard it")
  expect tab.screen().contains("changed in another tab")
  tab.click("New edit")
  expect tab.value("Cut list") == "HBR_010 1009 1100"
}

test "a row with a two-line note is one clip, whatever the columns after the note hold" {
  set_time_limit(2m)
  (headings, cells) =
    each(("Plate,Plate In,Plate Out", "HBR_020,985,1080"), ("Scene,Frames,Handles", "12,48,8"))
  text = """
    Reel,Shot,Cut In,Cut Out,Notes,{headings}
    1,HBR_020,1009,1056,"Add smoke.
    More gulls",{cells}
    """
  tab = with_list(text.replace(",", "\t"))
  expect tab.is_visible("This edit costs no approvals and no extra frames.")
  expect pile(tab, :unchanged, ".shot-code") == ["HBR_020"]
}
