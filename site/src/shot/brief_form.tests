import test_tabs { BrowserTab, css, open_tab }
import ../helpers { history, verdict }

with test_tabs

fn fill_in(tab: BrowserTab, code: Str) {
  tab.click("Add a shot")
  tab.type("Shot code", code)
  tab.type("First frame", "1009")
  tab.type("Last frame", "1032")
}

test "a shot is added with its handles, and can be removed while it's untouched" {
  tab = open_tab("/")
  fill_in(tab, "hbr_050")
  tab.type("Assigned to", "Priya Nair")
  expect tab.is_visible("With handles, the order is 1001–1040, or 40 frames.")
  tab.click("Save")
  expect tab.address() == "/?shot=HBR_050"
  expect history(tab) == ["Assigned to Priya Nair.", "Ordered as 1001–1040, including handles."]
  tab.click("Remove")
  expect tab.count(css("tbody tr")) == 14
  tab.click("STM_060")
  expect not tab.is_visible("Remove")
}

test "a code that's taken is refused, and the form keeps what was typed" {
  tab = open_tab("/")
  fill_in(tab, "hbr_010")
  tab.click("Save")
  expect tab.is_visible("That shot is already in the register.")
  expect tab.value("Last frame") == "1032"
}

test "changing an order can leave an undelivered shot short" {
  tab = open_tab("/?shot=TWR_020")
  tab.click("Edit")
  tab.type("Last frame", "1060")
  tab.type("Handles at each end", "")
  tab.click("Save")
  expect tab.is_visible("Give the handles, or 0 for none.")
  tab.type("Handles at each end", "1")
  tab.type("Assigned to", "Nobody")
  tab.click("Save")
  expect verdict(tab) == "The order lacks 1 frame in use: 1062."
  expect history(tab)[..2] == ["In progress → Needs extension", "No longer assigned to anyone."]
}

test "a form that was left open doesn't put back what another tab has changed" {
  (first, second) = (open_tab("/?shot=TWR_020"), open_tab("/?shot=TWR_020"))
  first.click("Edit")
  second.click("Edit")
  second.type("Last frame", "1100")
  second.click("Save")
  first.type("Description", "Stair")
  first.click("Save")
  expect history(second)[0] == "Ordered as 1001–1108, including handles."
  expect first.value("Description") == "Stair" and first.has_text(css(".alert"), "another tab")
}

test "a click that misses the form doesn't throw away what was typed" {
  tab = open_tab("/")
  fill_in(tab, "hbr_050")
  tab.point_at(css("dialog"), -40.0, 0.0)
  tab.pointer_down()
  tab.pointer_up()
  expect tab.value("Last frame") == "1032"
  tab.press("escape")
  expect tab.count(css("dialog")) == 0
}
