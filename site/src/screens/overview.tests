import test_tabs { css, open_tab }
import ../helpers { tally }

with test_tabs

test "the first visit counts the sample's shots by status" {
  tab = open_tab("/")
  expect tab.texts(css(".tally dt"))
    == ["Approved", "Needs extension", "In review", "In progress", "Dropped"]
  expect tally(tab) == "10 1 1 1 1"
  expect tab.count(css("tbody tr")) == 14
}

test "a frame that two cuts use is counted once, and the trailer eats into the handle" {
  tab = open_tab("/")
  tab.type(css("input[type=search]"), "lighthouse")
  test_tabs.wait(1s)
  expect tab.texts(css("tbody td"))[1..]
    == ["Approved", "Ines Duarte", "Feature, Trailer", "94", "", "8 / 4"]
}

test "a short shot's bar shows its missing frames" {
  tab = open_tab("/")
  tab.type(css("input[type=search]"), "STM_040")
  test_tabs.wait(1s)
  expect tab.texts(css("tbody td")).last() == "8 / −6"
  expect tab.attribute(css(".frame-bar"), "aria-label") == "Uses 1009–1050 of 1001–1044"
  expect tab.attribute(css(".segment.fill-missing"), "style") == "left: 88%; width: 12%;"
}

test "each active cut has a timeline, whose clips show their status and open their shot" {
  tab = open_tab("/")
  expect tab.texts(css(".caption span"))
    == ["Feature · Week 13", "13 clips, 940 frames", "Trailer · Trailer 1", "5 clips, 209 frames"]
  expect tab.name_of(css(".clip.tone-needs_extension")) == "STM_040 in Feature"
  tab.click("STM_030 in Trailer")
  expect tab.address() == "/?shot=STM_030"
}

test "a clip's label shows whole or not at all" {
  set_time_limit(2m)
  tab = open_tab("/edit")
  for code in ["A_1", "SQ00_0200", "SEQUENCE0010200", "EP1_SQ2_030_FG_A"] {
    tab.type("Cut list", List.filled_by(20, it => "{code} 1 {it * it * it + 1}").join("\n"))
    clips = tab.bounding_boxes(css("svg + .strip .clip"))
    labels = tab.bounding_boxes(css("svg + .strip .clip span"))
    expect 0 < labels.size < 20

    // The clips get wider, so it's the last ones that have labels.
    for at, label in labels {
      clip = clips[20 - labels.size + at]
      expect clip.x < label.x and label.x + label.width < clip.x + clip.width
      expect clip.y <= label.y and label.y + label.height <= clip.y + clip.height
    }
  }
}
