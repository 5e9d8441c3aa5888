#!/usr/bin/env python3
"""Times the turning points of the slowest shifts that we know, in Chromium, on the built server.

A scene can't do this, since its clock stands still while a worker runs.
"""
import contextlib
import json
import os
import shutil
import subprocess
import time
from pathlib import Path

from served import GOODS, URL, server, signed_in

CHROMIUM = shutil.which("chromium")
if not CHROMIUM:
    Path(os.environ["SKIP_FILE"]).write_text("chromium isn't on the PATH")
    raise SystemExit


def steps(kind, positions):
    return [{"kind": kind, "pallet": GOODS[at]} for at in positions]


ALL_IN = steps("delivery", range(24))
ALL_SURPRISES = [6] * 6, ALL_IN + steps("surprise", range(24)), "AAAAAABBBBBBCCCCCCDDDDDD"

# These two were the slowest of some thousands of random shifts, of any size and of nine places.
SCRAMBLED = [7, 4, 13, 21, 16, 2, 14, 15, 1, 10, 20, 12, 3, 17, 19, 9, 22, 6, 5, 0, 18, 8, 11, 23]
ALL_ANNOUNCED = [6, 6, 5, 5, 4, 4], ALL_IN + steps("announced", SCRAMBLED), "CADFBEDAEBADDCFBACEEBDCA"
NINE_PLACES = (
    [1, 1, 2, 2, 3],
    ALL_IN[:9] + steps("announced", [1, 2, 0, 3, 4, 6])
    + ALL_IN[9:15] + steps("announced", [5, 7, 8, 10, 11, 12])
    + ALL_IN[15:21] + steps("announced", [9, 13, 15, 14, 16, 18])
    + ALL_IN[21:] + steps("announced", [19, 20, 17, 22, 23, 21]),
    "CEAECEBDDABCCEEDBECCDBDA",
)


class Tab:
    """Speaks the DevTools protocol, in which each message ends with a zero byte."""

    def __init__(self, process):
        self.process, self.count, self.session = process, 0, {}
        target = self.send("Target.createTarget", url="about:blank")
        self.session = self.send("Target.attachToTarget", flatten=True, **target)

    def send(self, method, **params):
        self.count += 1
        message = {"id": self.count, "method": method, "params": params, **self.session}
        self.process.stdin.write(json.dumps(message).encode() + b"\0")
        self.process.stdin.flush()
        while True:
            reply = bytearray()
            while (byte := self.process.stdout.read(1)) != b"\0":
                assert byte, "Chromium has gone"
                reply += byte
            if json.loads(reply).get("id") == self.count:
                return json.loads(reply)["result"]

    def run(self, script):
        return self.send("Runtime.evaluate", expression=script, awaitPromise=True)["result"].get("value")

    def text(self):
        return self.run("document.body?.innerText") or ""

    def wait_for(self, words, deadline):
        while words not in self.text():
            assert time.monotonic() < deadline, f"no {words!r} in {self.text()!r}"
            time.sleep(0.02)


@contextlib.contextmanager
def chromium():
    # It reads from descriptor 3 and writes to 4.
    flags = "--headless --no-sandbox --no-proxy-server --remote-debugging-pipe --user-data-dir=profile"
    command = ["sh", "-c", f'exec "$0" {flags} 3<&0 4>&1 </dev/null >/dev/null 2>&1', CHROMIUM]
    with subprocess.Popen(command, stdin=subprocess.PIPE, stdout=subprocess.PIPE) as process:
        try:
            yield Tab(process)
        finally:
            process.terminate()


def published(depths, sequence):
    details = {"title": "Large", "briefing": "", "plan": {"depths": depths, "steps": sequence}}
    shift = admin.call("drafts/create", details=details)
    admin.call("drafts/publish", id=shift, seen=details)
    return shift


def summary_of(depths, sequence, lanes):
    shift, other = published(depths, sequence), published(depths, sequence)
    for pallet, lane in zip(GOODS, lanes):
        admin.call("runs/place", id=shift, pallet=pallet, lane=ord(lane) - ord("A"))

    began = time.monotonic()
    tab.send("Page.navigate", url=f"{URL}/shifts/{shift}/review")
    tab.wait_for("Step by step", began + 10)
    admin.call("runs/place", id=other, pallet=GOODS[0], lane=0)
    tab.wait_for(" unavoidable, ", began + 10)
    summary = tab.run("document.querySelector('.summary').innerText")
    print(f"{time.monotonic() - began:.1f} s: {summary!r}")
    return summary


with server(), chromium() as tab:
    admin = signed_in("admin")
    for cookie in admin.cookies:
        tab.send("Network.setCookie", name=cookie.name, value=cookie.value, url=URL, secure=cookie.secure)

    assert summary_of(*ALL_SURPRISES).startswith("120 extra moves: 72 unavoidable, 0 misjudged, 48 bad luck.")
    assert "These are estimates." in summary_of(*ALL_ANNOUNCED)
    assert "These are estimates." not in summary_of(*NINE_PLACES)
