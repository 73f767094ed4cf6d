"""A real Chromium and the built site, for the scripts in this folder."""
import contextlib
import functools
import http.server
import json
import os
import shutil
import signal
import subprocess
import sys
import threading
import time

CHROMIUM = (
    os.environ.get("CHROME")
    or os.environ.get("CHROME_PATH")
    or shutil.which("chromium")
    or shutil.which("google-chrome")
)


class Browser:
    """Chromium with the page open, driven over its debugging pipe."""

    def __init__(self, profile):
        # The shell moves the two pipes to descriptors 3 and 4, where Chromium expects them.
        self.process = subprocess.Popen(
            ["sh", "-c", 'exec "$@" 3<&0 4>&1 </dev/null >/dev/null 2>&1', "sh", CHROMIUM,
             "--headless", "--no-sandbox", "--remote-debugging-pipe", "--no-first-run",
             "--disable-background-networking", f"--user-data-dir={profile}"],
            stdin=subprocess.PIPE, stdout=subprocess.PIPE, start_new_session=True,
        )
        self.calls = 0
        self.session = {}

    def __enter__(self):
        return self

    def __exit__(self, *_):
        with contextlib.suppress(ProcessLookupError):
            os.killpg(self.process.pid, signal.SIGKILL)
        self.process.wait()

    def call(self, method, **params):
        self.calls += 1
        request = {"id": self.calls, "method": method, "params": params, **self.session}
        self.process.stdin.write(json.dumps(request).encode() + b"\0")
        self.process.stdin.flush()
        while True:
            message = b""
            while (byte := self.process.stdout.read(1)) != b"\0":
                assert byte, "Chromium has stopped"
                message += byte
            reply = json.loads(message)
            if reply.get("id") == self.calls:
                return reply.get("result", {})

    def run(self, script):
        reply = self.call(
            "Runtime.evaluate", expression=script, returnByValue=True, awaitPromise=True
        )
        return reply.get("result", {}).get("value")

    def open_page(self, address):
        target = self.call("Target.createTarget", url=address)["targetId"]
        attached = self.call("Target.attachToTarget", targetId=target, flatten=True)
        self.session = {"sessionId": attached["sessionId"]}
        self.expect("Steps Down")

    def wait_for(self, script, complaint):
        deadline = time.monotonic() + 20
        while not self.run(script):
            if time.monotonic() > deadline:
                sys.exit(f"{complaint} The page shows:\n{self.run('document.body.innerText')}")
            time.sleep(0.1)

    def expect(self, words):
        self.wait_for(f"document.body.textContent.includes({json.dumps(words)})", f"No {words!r}.")

    def click(self, *labels):
        for label in labels:
            button = (
                "[...document.querySelectorAll('button')]"
                f".find(b => (b.ariaLabel ?? b.textContent).trim() == {json.dumps(label)})"
            )
            self.wait_for(f"!!{button}", f"No button {label!r}.")
            self.run(f"{button}.click()")

    def quit(self):
        self.session = {}
        self.call("Browser.close")
        self.process.wait()


class Site(http.server.SimpleHTTPRequestHandler):
    def log_message(self, *_):
        pass


def serve_site(seconds):
    """Returns the site's address, and gives the script this long to finish."""
    if not CHROMIUM:
        with open(os.environ["SKIP_FILE"], "w") as reason:
            reason.write("Chromium wasn't found")
        sys.exit()

    # A browser that hangs ends the script, by a way that kills the browser too.
    signal.signal(signal.SIGALRM, lambda *_: sys.exit("This took too long."))
    signal.alarm(seconds)

    site = functools.partial(Site, directory=os.environ["SITE"])
    server = http.server.ThreadingHTTPServer(("127.0.0.1", 0), site)
    threading.Thread(target=server.serve_forever, daemon=True).start()
    return f"http://127.0.0.1:{server.server_port}/"
