#!/usr/bin/env python3
"""Tries the built page in Chromium while its storage is held up.

A page test waits for storage after every step, so it never sees a register that's still being
opened or saved, or two tabs that save at the same moment.
"""
import http.server, json, os, shutil, subprocess, tempfile, threading, time


class Site(http.server.SimpleHTTPRequestHandler):
    def translate_path(self, path):
        file = os.environ["SITE"] + path.split("?")[0]
        return file if os.path.isfile(file) else os.environ["SITE"] + "/index.html"

    def log_message(self, *_):
        pass


class Browser:
    """Speaks the DevTools protocol, which Chromium reads from file 3 and writes to file 4."""

    def __init__(self, profile, site):
        self.site = site
        program = os.environ.get("CHROME_PATH") or shutil.which("chromium")
        flags = ["--headless", "--remote-debugging-pipe", f"--user-data-dir={profile}"]
        if os.getuid() == 0:
            flags.append("--no-sandbox")  # Chromium won't start as root with its sandbox.
        self.process = subprocess.Popen(
            ["sh", "-c", 'exec "$@" 3<&0 4>&1 >/dev/null 2>&1', "sh", program, *flags],
            stdin=subprocess.PIPE, stdout=subprocess.PIPE, bufsize=0)
        self.unread, self.last_id = b"", 0

    def call(self, method, session=None, **params):
        self.last_id += 1
        message = {"id": self.last_id, "method": method, "params": params}
        if session:
            message["sessionId"] = session
        self.process.stdin.write(json.dumps(message).encode() + b"\0")
        while True:
            while b"\0" not in self.unread:
                piece = self.process.stdout.read(1 << 16)
                assert piece, "Chromium has stopped"
                self.unread += piece
            reply, self.unread = self.unread.split(b"\0", 1)
            reply = json.loads(reply)
            if reply.get("id") == self.last_id:
                assert "result" in reply, reply
                return reply["result"]

    def close(self):
        self.call("Browser.close")
        self.process.wait()


class Tab:
    def __init__(self, browser, address):
        self.browser = browser
        target = browser.call("Target.createTarget", url="about:blank", newWindow=True)
        self.session = browser.call("Target.attachToTarget", flatten=True, **target)["sessionId"]
        browser.call("Page.navigate", self.session, url=browser.site + address)

    def run(self, code):
        answer = self.browser.call(
            "Runtime.evaluate", self.session, expression=code, awaitPromise=True, returnByValue=True)
        assert "exceptionDetails" not in answer, answer
        return answer["result"].get("value")

    def wait_for(self, code):
        deadline = time.monotonic() + 60
        while not self.run(f"Boolean({code})"):
            assert time.monotonic() < deadline, f"never true: {code}\n{self.run(SCREEN)}"
            time.sleep(0.02)

    def click(self, label):
        self.wait_for(button(label))
        self.run(button(label) + ".click()")


def button(label):
    return f"""[...document.querySelectorAll("button")]
        .find(it => (it.ariaLabel ?? it.textContent) == {json.dumps(label)})"""


SCREEN = "document.body?.innerText"
ASKS_BEFORE_LEAVING = """!dispatchEvent(new Event("beforeunload", {cancelable: true}))"""
RELEASE_DISK = "window.isHeld = false"

# Keeps a transaction open on all of the site's data, so that every read and write waits.
HOLD_DISK = """(async () => {
    window.isHeld = true
    for (const {name} of await indexedDB.databases()) {
        const database = await new Promise(done => {
            indexedDB.open(name).onsuccess = event => done(event.target.result)
        })
        const stores = [...database.objectStoreNames]
        const store = database.transaction(stores, "readwrite").objectStore(stores[0])
        const keepOpen = () => { if (window.isHeld) store.count().onsuccess = keepOpen }
        keepOpen()
    }
})()"""


def try_page(browser):
    first, second = Tab(browser, "/?shot=STM_050"), Tab(browser, "/cuts")
    first.wait_for(button("Approve v002"))
    second.wait_for(button("Reactivate Teaser"))

    # Both tabs make their changes before either can read or save, and a form is sent twice.
    first.run(HOLD_DISK)
    first.click("Reject v002")
    first.click("Approve v002")
    second.click("Reactivate Teaser")
    first.click("Log a delivery")
    first.click("Log it")
    first.click("Log it")
    first.wait_for(ASKS_BEFORE_LEAVING)
    second.wait_for(ASKS_BEFORE_LEAVING)

    # A tab that opens meanwhile has no film to see or change.
    third = Tab(browser, "/?shot=STM_050")
    third.wait_for(f"""{SCREEN}?.includes("Opening the register…")""")
    assert third.run("""document.querySelectorAll("button, input, dialog").length""") == 0
    assert "Lantern" not in third.run(f"document.title + {SCREEN}")

    first.run(RELEASE_DISK)
    for tab in first, second:
        tab.wait_for(f"!({ASKS_BEFORE_LEAVING})")

    second.wait_for(button("Retire Teaser"))
    for tab in first, third, Tab(browser, "/?shot=STM_050"):
        tab.wait_for(button("Approve v003"))
        assert tab.run(button("Approve v002") + ".ariaPressed") == "true"
        assert not tab.run(f"Boolean({button('Approve v004')})")
    Tab(browser, "/cuts").wait_for(button("Retire Teaser"))


def main():
    server = http.server.ThreadingHTTPServer(("127.0.0.1", 0), Site)
    threading.Thread(target=server.serve_forever, daemon=True).start()
    with tempfile.TemporaryDirectory(ignore_cleanup_errors=True) as profile:
        browser = Browser(profile, f"http://127.0.0.1:{server.server_port}")
        try:
            try_page(browser)
        finally:
            browser.close()


if __name__ == "__main__":
    main()
