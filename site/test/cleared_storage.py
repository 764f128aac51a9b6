#!/usr/bin/env python3
"""Clears the site's data in Chromium while the built page is open.

Chromium tells a page that its texts were cleared, sometimes before its files have gone. It says
nothing if only the files go.
"""
import http.server, sys, tempfile, threading

sys.dont_write_bytecode = True
from slow_disk import Browser, Site, Tab, button

WARNING = button("Download them now")


def wait_for_counts(tab, counts):
    tab.wait_for(
        f"""[...document.querySelectorAll(".tally dd")].map(it => it.textContent).join(" ") == "{counts}" """)


def try_page(browser):
    tab = Tab(browser, "/?shot=STM_050")
    for kinds in ["all"] * 8 + ["indexeddb"]:
        tab.click("Approve v002")
        wait_for_counts(tab, "11 1 0 1 1")
        browser.call("Storage.clearDataForOrigin", tab.session, origin=browser.site, storageTypes=kinds)
        tab.wait_for(WARNING)
        wait_for_counts(tab, "11 1 0 1 1")

        other = Tab(browser, "/")
        wait_for_counts(other, "10 1 1 1 1")
        tab.click("Reject v002")
        tab.wait_for(f"!{WARNING}")
        wait_for_counts(other, "10 1 0 2 1")
        browser.call("Page.close", other.session)


def main():
    server = http.server.ThreadingHTTPServer(("127.0.0.1", 0), Site)
    threading.Thread(target=server.serve_forever, daemon=True).start()
    with tempfile.TemporaryDirectory(ignore_cleanup_errors=True) as profile:
        browser = Browser(profile, f"http://127.0.0.1:{server.server_port}")
        try:
            try_page(browser)
        finally:
            browser.close()


if __name__ == "__main__":
    main()
