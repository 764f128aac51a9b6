#!/usr/bin/env python3
"""Clears the site's data in Chromium while the built page is open.

Chromium tells a page that its texts were cleared, sometimes before its files have gone. It says
nothing if only the files go.
"""
import sys

sys.dont_write_bytecode = True
from harness import Tab, button, run

WARNING = button("Download them now")


def wait_for_counts(tab, counts):
    tab.wait_for(
        f"""[...document.querySelectorAll(".tally dd")].map(it => it.textContent).join(" ") == "{counts}" """)


def try_page(browser):
    tab = Tab(browser, "/?shot=STM_050")
    for kinds in ["all"] * 8 + ["indexeddb"]:
        tab.click("Approve v002")
        wait_for_counts(tab, "11 1 0 1 1")
        browser.call("Storage.clearDataForOrigin", tab.session, origin=browser.site, storageTypes=kinds)
        tab.wait_for(WARNING)
        wait_for_counts(tab, "11 1 0 1 1")

        other = Tab(browser, "/")
        wait_for_counts(other, "10 1 1 1 1")
        tab.click("Reject v002")
        tab.wait_for(f"!{WARNING}")
        wait_for_counts(other, "10 1 0 2 1")
        browser.call("Page.close", other.session)


if __name__ == "__main__":
    run(try_page)
