"""Just enough of Chromium's DevTools protocol to time a page. This file isn't a test."""
import contextlib
import fcntl
import json
import os
import select
import shutil
import signal
import subprocess
import tempfile
import time

PATH = os.environ.get("CHROME_PATH") or next(
    filter(None, map(shutil.which, ["chromium", "chromium-browser", "google-chrome"])), None)
PATIENCE = 60  # seconds


class Tab:
    def __init__(self, commands, replies):
        self.commands, self.replies, self.unread, self.sent, self.session = commands, replies, b"", 0, {}
        target = self.send("Target.createTarget", url="about:blank")
        self.session = self.send("Target.attachToTarget", **target, flatten=True)

    def send(self, method, **params):
        self.sent += 1
        command = {"id": self.sent, "method": method, "params": params, **self.session}
        os.write(self.commands, json.dumps(command).encode() + b"\0")
        while True:
            while b"\0" not in self.unread:
                assert select.select([self.replies], [], [], PATIENCE)[0], "the page is frozen"
                more = os.read(self.replies, 1 << 20)
                assert more, "Chromium has gone"
                self.unread += more
            text, self.unread = self.unread.split(b"\0", 1)
            reply = json.loads(text)
            if reply.get("id") == self.sent:
                assert "error" not in reply, reply
                return reply["result"]

    def run(self, script):
        reply = self.send("Runtime.evaluate", expression=script, returnByValue=True, awaitPromise=True)
        assert "exceptionDetails" not in reply, (script, reply)
        return reply["result"].get("value")

    def texts(self, selector):
        return self.run(f"[...document.querySelectorAll({json.dumps(selector)})].map(it => it.textContent)")

    def click(self, selector):
        """Clicks the last element that matches."""
        self.run(f"[...document.querySelectorAll({json.dumps(selector)})].at(-1).click()")

    def type(self, selector, text):
        """Replaces what's in the first field that matches, and then leaves it."""
        field = f"document.querySelector({json.dumps(selector)})"
        self.run(f"{field}.focus(), {field}.select()")
        self.send("Input.insertText", text=text)
        self.run(f"{field}.blur()")

    def wait_to_show(self, selector, text):
        """Returns once an element that matches has been painted with this text in it."""
        deadline = time.monotonic() + PATIENCE
        while not any(text in found for found in self.texts(selector)):
            assert time.monotonic() < deadline, (selector, text, self.texts(selector))
            time.sleep(0.05)
        self.run("new Promise(done => requestAnimationFrame(() => setTimeout(done)))")


@contextlib.contextmanager
def open_tab():
    (commands_in, commands), (replies, replies_out) = os.pipe(), os.pipe()

    def place_pipes():
        moved = [fcntl.fcntl(end, fcntl.F_DUPFD, 5) for end in (commands_in, replies_out)]
        for place, end in enumerate(moved, start=3):
            os.dup2(end, place)

    with tempfile.TemporaryDirectory(ignore_cleanup_errors=True) as profile:
        # Chromium's own sandbox doesn't start for root, and this only ever opens our own page.
        browser = subprocess.Popen(
            [PATH, "--headless", "--no-sandbox", "--disable-background-networking", "--remote-debugging-pipe",
             "--window-size=1280,900", f"--user-data-dir={profile}"],
            stdout=subprocess.DEVNULL, stderr=subprocess.DEVNULL, close_fds=False,
            preexec_fn=place_pipes, start_new_session=True)
        os.close(commands_in)
        os.close(replies_out)
        try:
            yield Tab(commands, replies)
        finally:
            os.killpg(browser.pid, signal.SIGKILL)
            browser.wait()
