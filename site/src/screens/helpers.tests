// Steps and questions that the page tests share.
import test_tabs { BrowserTab, css }

// Returns the counts along the top of a screen, from left to right.
pub fn tally(tab: BrowserTab) -> Text { tab.texts(css(".tally dd")).join(" ") }

pub fn verdict(tab: BrowserTab) -> Text { tab.texts(css("dialog .verdict")).join("") }

pub fn history(tab: BrowserTab) -> List<Text> { tab.texts(css(".history span")) }

pub fn choose(tab: BrowserTab, item: Str) {
  tab.click("Film and backups")
  tab.click(item)
}

pub fn start_film(tab: BrowserTab, title: Str) {
  choose(tab, "Start a new film")
  tab.type("Name", title)
  tab.click("Save")
}

pub fn restore(tab: BrowserTab, text: Str) {
  choose(tab, "Restore a backup")
  tab.add_file("backup.json", "application/json", text.bytes)
  tab.drop_files(css(".drop-zone"), ["backup.json"])
}
