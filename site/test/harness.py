"""Serves the built page and drives Chromium, for the scripts in this folder.

It has no #! line, so `stet test --scripts` doesn't run it as a script.
"""
import http.server, json, os, shutil, subprocess, tempfile, threading, time

SCREEN = "document.body?.innerText"


class Site(http.server.SimpleHTTPRequestHandler):
    def translate_path(self, path):
        file = os.environ["SITE"] + path.split("?")[0]
        return file if os.path.isfile(file) else os.environ["SITE"] + "/index.html"

    def log_message(self, *_):
        pass


class Browser:
    """Speaks the DevTools protocol, which Chromium reads from file 3 and writes to file 4."""

    def __init__(self, profile, site):
        self.site = site
        program = os.environ.get("CHROME_PATH") or shutil.which("chromium")
        flags = ["--headless", "--remote-debugging-pipe", f"--user-data-dir={profile}"]
        if os.getuid() == 0:
            flags.append("--no-sandbox")  # Chromium won't start as root with its sandbox.
        self.process = subprocess.Popen(
            ["sh", "-c", 'exec "$@" 3<&0 4>&1 >/dev/null 2>&1', "sh", program, *flags],
            stdin=subprocess.PIPE, stdout=subprocess.PIPE, bufsize=0)
        self.unread, self.last_id = b"", 0

    def call(self, method, session=None, **params):
        self.last_id += 1
        message = {"id": self.last_id, "method": method, "params": params}
        if session:
            message["sessionId"] = session
        self.process.stdin.write(json.dumps(message).encode() + b"\0")
        while True:
            while b"\0" not in self.unread:
                piece = self.process.stdout.read(1 << 16)
                assert piece, "Chromium has stopped"
                self.unread += piece
            reply, self.unread = self.unread.split(b"\0", 1)
            reply = json.loads(reply)
            if reply.get("id") == self.last_id:
                assert "result" in reply, reply
                return reply["result"]

    def close(self):
        self.call("Browser.close")
        self.process.wait()


class Tab:
    def __init__(self, browser, address):
        self.browser = browser
        target = browser.call("Target.createTarget", url="about:blank", newWindow=True)
        self.session = browser.call("Target.attachToTarget", flatten=True, **target)["sessionId"]
        browser.call("Page.navigate", self.session, url=browser.site + address)

    def run(self, code):
        answer = self.browser.call(
            "Runtime.evaluate", self.session, expression=code, awaitPromise=True, returnByValue=True)
        assert "exceptionDetails" not in answer, answer
        return answer["result"].get("value")

    def wait_for(self, code):
        deadline = time.monotonic() + 60
        while not self.run(f"Boolean({code})"):
            assert time.monotonic() < deadline, f"never true: {code}\n{self.run(SCREEN)}"
            time.sleep(0.02)

    def click(self, label):
        self.wait_for(button(label))
        self.run(button(label) + ".click()")


def button(label):
    return f"""[...document.querySelectorAll("button")]
        .find(it => (it.ariaLabel ?? it.textContent) == {json.dumps(label)})"""


def run(try_page):
    """Calls `try_page` with a browser that has nothing stored, and closes that afterwards."""
    server = http.server.ThreadingHTTPServer(("127.0.0.1", 0), Site)
    threading.Thread(target=server.serve_forever, daemon=True).start()
    with tempfile.TemporaryDirectory(ignore_cleanup_errors=True) as profile:
        browser = Browser(profile, f"http://127.0.0.1:{server.server_port}")
        try:
            try_page(browser)
        finally:
            browser.close()
