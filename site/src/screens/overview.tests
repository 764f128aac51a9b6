import test_tabs { css, open_tab }
import ./helpers { tally }

with test_tabs

test "the first visit counts the sample's shots by status" {
  tab = open_tab("/")
  expect tab.texts(css(".tally dt"))
    == ["Approved", "Needs extension", "In review", "In progress", "Dropped"]
  expect tally(tab) == "10 1 1 1 1"
  expect tab.count(css("tbody tr")) == 14
}

test "a frame that two cuts use is counted once, and the trailer eats into the handle" {
  tab = open_tab("/")
  tab.type(css("input[type=search]"), "lighthouse")
  test_tabs.wait(1s)
  expect tab.texts(css("tbody td"))[1..]
    == ["Approved", "Ines Duarte", "Feature, Trailer", "94", "", "8 / 4"]
}

test "a short shot's bar shows its missing frames" {
  tab = open_tab("/")
  tab.type(css("input[type=search]"), "STM_040")
  test_tabs.wait(1s)
  expect tab.texts(css("tbody td")).last() == "8 / −6"
  expect tab.attribute(css(".frame-bar"), "aria-label") == "Uses 1009–1050 of 1001–1044"
  expect tab.attribute(css(".segment.fill-missing"), "style") == "left: 88%; width: 12%;"
}

test "each active cut has a timeline, whose clips show their status and open their shot" {
  tab = open_tab("/")
  expect tab.texts(css(".caption span"))
    == ["Feature · Week 13", "13 clips, 940 frames", "Trailer · Trailer 1", "5 clips, 209 frames"]
  expect tab.name_of(css(".clip.tone-needs_extension")) == "STM_040 in Feature"
  tab.click("STM_030 in Trailer")
  expect tab.address() == "/?shot=STM_030"
}
