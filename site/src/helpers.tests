// Steps and questions that the page tests share.
import test_tabs { BrowserTab, css, open_tab }
import ./state/disk { Disk, Saved }

// Returns the counts along the top of a screen, from left to right.
pub fn tally(tab: BrowserTab) -> Text { tab.texts(css(".tally dd")).join(" ") }

pub fn verdict(tab: BrowserTab) -> Text { tab.texts(css("dialog .verdict")).join("") }

pub fn history(tab: BrowserTab) -> List<Text> { tab.texts(css(".history span")) }

// Fills in and saves the form for one of the open shot's versions.
pub fn correct(tab: BrowserTab, version: Str, number: Str, first: Str, last: Str) {
  tab.click("Correct {version}")
  tab.type("Version number", number)
  tab.type("First frame", first)
  tab.type("Last frame", last)
  tab.click("Save")
}

pub fn choose(tab: BrowserTab, item: Str) {
  tab.click("Film and backups")
  tab.click(item)
}

pub fn start_film(tab: BrowserTab, title: Str) {
  choose(tab, "Start a new film")
  tab.type("Name", title)
  tab.click("Save")
}

pub fn restore(tab: BrowserTab, text: Str) {
  choose(tab, "Restore a backup")
  tab.add_file("backup.json", "application/json", text.bytes)
  tab.drop_files(css(".drop-zone"), ["backup.json"])
}

// Returns the text of the saved register.
pub fn saved(tab: BrowserTab) -> Text? { tab.stored_file("register")?.text() }

// Saves this text as the register, as another tab would.
pub fn save_elsewhere(tab: BrowserTab, text: Str) { tab.store_file("register", text.bytes) }

// A test changes `text` as another tab would whose save this one hasn't heard of.
pub data FakeDisk { text: Text? = none, film_id: Text = "", is_refusing: Bool = false }

pub FakeDisk is Disk {
  fn read(self) -> Disk.read {
    if @is_refusing { return :refused }
    :found(Saved { film_id: @film_id, bytes: (@text else return :missing).bytes })
  }

  fn peek(self) -> Disk.peek {
    if @read() is :missing { :missing } else { :not_missing }
  }

  fn write(edit self, saved: Saved) -> Disk.write {
    (@text, @film_id) = (saved.bytes.utf8_lossy(), saved.film_id)
    :saved
  }

  fn set_aside(self, _saved: Saved) -> Disk.set_aside { :saved }
}

pub fn warnings(tab: BrowserTab) -> List<Text> { tab.texts(css(".toast[data-kind=warning] span")) }

// Opens the page in a browser that holds this text where the first page saved its register.
pub fn with_old_copy(text: Str, address: Str = "/") -> BrowserTab {
  tab = open_tab(address)
  tab.store(:unsent, "register", text)
  tab.reload()
  tab
}
