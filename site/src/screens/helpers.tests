// Steps and questions that the page tests share.
import test_tabs { BrowserTab, css }

// Returns the counts along the top of a screen, from left to right.
pub fn tally(tab: BrowserTab) -> Text { tab.texts(css(".tally dd")).join(" ") }

pub fn verdict(tab: BrowserTab) -> Text { tab.texts(css("dialog .verdict")).join("") }

pub fn history(tab: BrowserTab) -> List<Text> { tab.texts(css(".history span")) }
