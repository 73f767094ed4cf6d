#!/usr/bin/env python3
"""Kills a real Chromium just after a move, and checks that the move is there when it starts again.

A page test can't do this, since its browser never dies.
"""
import contextlib
import functools
import http.server
import json
import os
import shutil
import signal
import subprocess
import sys
import tempfile
import threading
import time

CHROMIUM = (
    os.environ.get("CHROME")
    or os.environ.get("CHROME_PATH")
    or shutil.which("chromium")
    or shutil.which("google-chrome")
)

# Long enough for the page to reach the disk, and too short for Chromium to write localStorage.
SECONDS_BEFORE_THE_KILL = 3

# The page left this before there were editions, just before the first gift.
OLD_SAVE = (
    '{"seed":359800,"moves":[{"order":"first"},"carry_on",{"order":"first"},"carry_on",'
    '{"spend":{"visit":"bruno"}}]}'
)


class Browser:
    """Chromium with the page open, driven over its debugging pipe."""

    def __init__(self, profile):
        # The shell moves the two pipes to descriptors 3 and 4, where Chromium expects them.
        self.process = subprocess.Popen(
            ["sh", "-c", 'exec "$@" 3<&0 4>&1 </dev/null >/dev/null 2>&1', "sh", CHROMIUM,
             "--headless", "--no-sandbox", "--remote-debugging-pipe", "--no-first-run",
             "--disable-background-networking", f"--user-data-dir={profile}"],
            stdin=subprocess.PIPE, stdout=subprocess.PIPE, start_new_session=True,
        )
        self.calls = 0
        self.session = {}

    def __enter__(self):
        return self

    def __exit__(self, *_):
        with contextlib.suppress(ProcessLookupError):
            os.killpg(self.process.pid, signal.SIGKILL)
        self.process.wait()

    def call(self, method, **params):
        self.calls += 1
        request = {"id": self.calls, "method": method, "params": params, **self.session}
        self.process.stdin.write(json.dumps(request).encode() + b"\0")
        self.process.stdin.flush()
        while True:
            message = b""
            while (byte := self.process.stdout.read(1)) != b"\0":
                assert byte, "Chromium has stopped"
                message += byte
            reply = json.loads(message)
            if reply.get("id") == self.calls:
                return reply.get("result", {})

    def run(self, script):
        return self.call("Runtime.evaluate", expression=script).get("result", {}).get("value")

    def open_page(self, address):
        target = self.call("Target.createTarget", url=address)["targetId"]
        attached = self.call("Target.attachToTarget", targetId=target, flatten=True)
        self.session = {"sessionId": attached["sessionId"]}
        self.expect("Steps Down")

    def wait_for(self, script, complaint):
        deadline = time.monotonic() + 20
        while not self.run(script):
            if time.monotonic() > deadline:
                sys.exit(f"{complaint} The page shows:\n{self.run('document.body.innerText')}")
            time.sleep(0.1)

    def expect(self, words):
        self.wait_for(f"document.body.textContent.includes({json.dumps(words)})", f"No {words!r}.")

    def click(self, *labels):
        for label in labels:
            button = (
                "[...document.querySelectorAll('button')]"
                f".find(b => (b.ariaLabel ?? b.textContent).trim() == {json.dumps(label)})"
            )
            self.wait_for(f"!!{button}", f"No button {label!r}.")
            self.run(f"{button}.click()")

    def quit(self):
        self.session = {}
        self.call("Browser.close")
        self.process.wait()


def outlasts_a_kill(address, old_save, labels, words):
    with tempfile.TemporaryDirectory(ignore_cleanup_errors=True) as profile:
        if old_save:
            with Browser(profile) as browser:
                browser.open_page(address)
                browser.run(f"localStorage.setItem('season', {json.dumps(old_save)})")
                browser.quit()

        with Browser(profile) as browser:
            browser.open_page(address)
            browser.click(*labels)
            browser.expect(words)
            time.sleep(SECONDS_BEFORE_THE_KILL)

        # Twice, since opening the page mustn't undo what it then puts back.
        for _ in range(2):
            with Browser(profile) as browser:
                browser.open_page(address)
                browser.expect(words)


class Site(http.server.SimpleHTTPRequestHandler):
    def log_message(self, *_):
        pass


def main():
    if not CHROMIUM:
        with open(os.environ["SKIP_FILE"], "w") as reason:
            reason.write("Chromium wasn't found")
        return

    # A browser that hangs ends the script, by a way that kills the browser too.
    signal.signal(signal.SIGALRM, lambda *_: sys.exit("This took too long."))
    signal.alarm(180)

    site = functools.partial(Site, directory=os.environ["SITE"])
    server = http.server.ThreadingHTTPServer(("127.0.0.1", 0), site)
    threading.Thread(target=server.serve_forever, daemon=True).start()

    for old_save, labels, words in [
        (OLD_SAVE, ["Purse", "Odile", "Give the purse to Odile"], "Odile has the purse"),
        (OLD_SAVE, ["Start over", "Abandon it", "Do nothing"], "Nothing is agreed"),
        (OLD_SAVE, ["Undo", "Undo"], "Yours to order"),
        (None, ["Begin the last tour", "Do nothing"], "Nothing is agreed"),
    ]:
        outlasts_a_kill(f"http://127.0.0.1:{server.server_port}/", old_save, labels, words)


main()
