#!/usr/bin/env python3
"""Tries the built page in Chromium while its storage is held up.

A page test waits for storage after every step, so it never sees a register that's still being
opened or saved, or two tabs that save at the same moment.
"""
import sys

sys.dont_write_bytecode = True
from harness import SCREEN, Tab, button, run

ASKS_BEFORE_LEAVING = """!dispatchEvent(new Event("beforeunload", {cancelable: true}))"""
RELEASE_DISK = "window.isHeld = false"

# Keeps a transaction open on all of the site's data, so that every read and write waits.
HOLD_DISK = """(async () => {
    window.isHeld = true
    for (const {name} of await indexedDB.databases()) {
        const database = await new Promise(done => {
            indexedDB.open(name).onsuccess = event => done(event.target.result)
        })
        const stores = [...database.objectStoreNames]
        const store = database.transaction(stores, "readwrite").objectStore(stores[0])
        const keepOpen = () => { if (window.isHeld) store.count().onsuccess = keepOpen }
        keepOpen()
    }
})()"""


def try_page(browser):
    first, second = Tab(browser, "/?shot=STM_050"), Tab(browser, "/cuts")
    first.wait_for(button("Approve v002"))
    second.wait_for(button("Reactivate Teaser"))

    # Both tabs make their changes before either can read or save, and a form is sent twice.
    first.run(HOLD_DISK)
    first.click("Reject v002")
    first.click("Approve v002")
    second.click("Reactivate Teaser")
    first.click("Log a delivery")
    first.click("Log it")
    first.click("Log it")
    first.wait_for(ASKS_BEFORE_LEAVING)
    second.wait_for(ASKS_BEFORE_LEAVING)

    # A tab that opens meanwhile has no film to see or change.
    third = Tab(browser, "/?shot=STM_050")
    third.wait_for(f"""{SCREEN}?.includes("Opening the register…")""")
    assert third.run("""document.querySelectorAll("button, input, dialog").length""") == 0
    assert "Lantern" not in third.run(f"document.title + {SCREEN}")

    first.run(RELEASE_DISK)
    for tab in first, second:
        tab.wait_for(f"!({ASKS_BEFORE_LEAVING})")

    second.wait_for(button("Retire Teaser"))
    for tab in first, third, Tab(browser, "/?shot=STM_050"):
        tab.wait_for(button("Approve v003"))
        assert tab.run(button("Approve v002") + ".ariaPressed") == "true"
        assert not tab.run(f"Boolean({button('Approve v004')})")
    Tab(browser, "/cuts").wait_for(button("Retire Teaser"))


if __name__ == "__main__":
    run(try_page)
