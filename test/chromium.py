"""Drives the built site in Chromium, for what a page test can't do: a lasting zoom, a GPU's crash."""
import contextlib
import functools
import http.server
import json
import os
import shutil
import signal
import subprocess
import sys
import tempfile
import threading
import time

PATIENCE_SECONDS = 90


class Tab:
    """Speaks the DevTools protocol over a pair of pipes."""

    def __init__(self, commands, replies):
        self.commands, self.replies = commands, replies
        self.unread, self.last_id, self.session = b"", 0, None
        target = self.call("Target.createTarget", url="about:blank")
        self.session = self.call("Target.attachToTarget", flatten=True, **target)["sessionId"]

    def call(self, method, **params):
        self.last_id += 1
        message = {"id": self.last_id, "method": method, "params": params}
        if self.session and not method.startswith("Browser."):
            message["sessionId"] = self.session
        self.commands.write(json.dumps(message).encode() + b"\0")
        self.commands.flush()
        while True:
            while b"\0" not in self.unread:
                more = self.replies.read1()
                assert more, "Chromium has gone"
                self.unread += more
            text, self.unread = self.unread.split(b"\0", 1)
            reply = json.loads(text)
            if reply.get("id") == self.last_id:
                assert "error" not in reply, reply
                return reply["result"]

    def ask(self, script):
        reply = self.call("Runtime.evaluate", expression=script, returnByValue=True, awaitPromise=True)
        assert "exceptionDetails" not in reply, reply
        return reply["result"].get("value")

    def text(self, selector):
        return self.ask(f"document.querySelector({json.dumps(selector)})?.textContent")

    def expect_text(self, selector, text):
        expect(f'{selector} says "{text}"', lambda: self.text(selector) == text)

    def wait_for_field(self):
        expect("the field is laid out", lambda: self.ask("document.querySelector('#cast')?.width > 300"))

    def press(self, label):
        """Presses a button, wherever it is."""
        self.ask("[...document.querySelectorAll('button')].find(button =>"
                 f" (button.ariaLabel ?? button.textContent).startsWith({json.dumps(label)})).click()")

    def settle(self):
        """Lets the page draw a few frames."""
        for _ in range(4):
            self.ask("new Promise(requestAnimationFrame)")


def expect(what, condition):
    deadline = time.monotonic() + PATIENCE_SECONDS
    while not condition():
        if time.monotonic() > deadline:
            sys.exit(f"FAILED: expected that {what}")
        time.sleep(0.05)


class QuietFiles(http.server.SimpleHTTPRequestHandler):
    def log_message(self, *_):
        pass


@contextlib.contextmanager
def open_field(width, height, is_phone=False, flags=()):
    program = os.environ.get("CHROME_PATH") or shutil.which("chromium") or shutil.which("google-chrome")
    assert program, "this needs Chromium, on PATH or by CHROME_PATH"
    files = functools.partial(QuietFiles, directory=os.environ["SITE"])
    server = http.server.ThreadingHTTPServer(("127.0.0.1", 0), files)
    threading.Thread(target=server.serve_forever, daemon=True).start()

    # Chromium reads its commands from descriptor 3, and replies on 4.
    with tempfile.TemporaryDirectory(ignore_cleanup_errors=True) as profile:
        browser = subprocess.Popen(
            ["sh", "-c", 'exec "$@" 3<&0 4>&1 </dev/null >/dev/null 2>&1', "sh", program, "--headless",
             "--no-sandbox", "--remote-debugging-pipe", f"--user-data-dir={profile}", *flags],
            stdin=subprocess.PIPE, stdout=subprocess.PIPE, start_new_session=True)
        try:
            tab = Tab(browser.stdin, browser.stdout)
            tab.call("Emulation.setDeviceMetricsOverride",
                     width=width, height=height, deviceScaleFactor=1, mobile=is_phone)
            tab.call("Emulation.setTouchEmulationEnabled", enabled=is_phone, maxTouchPoints=5)
            tab.call("Page.navigate", url=f"http://127.0.0.1:{server.server_port}/")
            tab.wait_for_field()
            yield tab
        finally:
            os.killpg(browser.pid, signal.SIGKILL)
            browser.wait()
