"""Drives Chromium for a script. Importing this skips the script if there's no Chromium."""
import contextlib
import json
import os
import shutil
import subprocess
import time
from pathlib import Path

from served import URL

CHROMIUM = shutil.which("chromium")
if not CHROMIUM:
    Path(os.environ["SKIP_FILE"]).write_text("chromium isn't on the PATH")
    raise SystemExit


class Tab:
    """Speaks the DevTools protocol, in which each message ends with a zero byte."""

    def __init__(self, process):
        self.process, self.count, self.session = process, 0, {}
        target = self.send("Target.createTarget", url="about:blank")
        self.session = self.send("Target.attachToTarget", flatten=True, **target)

    def send(self, method, **params):
        self.count += 1
        message = {"id": self.count, "method": method, "params": params, **self.session}
        self.process.stdin.write(json.dumps(message).encode() + b"\0")
        self.process.stdin.flush()
        while True:
            reply = bytearray()
            while (byte := self.process.stdout.read(1)) != b"\0":
                assert byte, "Chromium has gone"
                reply += byte
            if json.loads(reply).get("id") == self.count:
                return json.loads(reply)["result"]

    def sign_in_as(self, browser):
        for cookie in browser.cookies:
            self.send("Network.setCookie", name=cookie.name, value=cookie.value, url=URL, secure=cookie.secure)

    def run(self, script):
        reply = self.send("Runtime.evaluate", expression=script, awaitPromise=True, returnByValue=True)
        return reply["result"].get("value")

    def text(self):
        return self.run("document.body?.innerText") or ""

    def wait_for(self, words, deadline):
        while words not in self.text():
            assert time.monotonic() < deadline, f"no {words!r} in {self.text()!r}"
            time.sleep(0.02)


@contextlib.contextmanager
def chromium():
    # It reads from descriptor 3 and writes to 4.
    flags = "--headless --no-sandbox --no-proxy-server --remote-debugging-pipe --user-data-dir=profile"
    command = ["sh", "-c", f'exec "$0" {flags} 3<&0 4>&1 </dev/null >/dev/null 2>&1', CHROMIUM]
    with subprocess.Popen(command, stdin=subprocess.PIPE, stdout=subprocess.PIPE) as process:
        try:
            yield Tab(process)
        finally:
            process.terminate()
