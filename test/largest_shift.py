#!/usr/bin/env python3
"""Publishes, plays and reviews the largest shift that's allowed, on the built server."""
import http.cookiejar
import json
import os
import subprocess
import time
import urllib.error
import urllib.request
import uuid
from concurrent.futures import ThreadPoolExecutor

GOODS = """apples bikes books carrots chairs coffee drills drums eggs fish grapes guitars helmets
lamps milk paint pizza plants radios shirts sweets tents wheat wine""".split()
ADMIN = {"ADMIN_EMAIL": "admin@example.com", "ADMIN_PASSWORD": "a-long-password"}
URL = os.environ["URL"]

# The pallets leave in the order that they came, so every pair in a lane costs two moves.
STEPS = [{"kind": kind, "pallet": name} for kind in ("delivery", "surprise") for name in GOODS]
LARGEST = {"title": "Largest", "briefing": "", "plan": {"depths": [6] * 6, "steps": STEPS}}

browser = urllib.request.build_opener(
    urllib.request.ProxyHandler({}),
    urllib.request.HTTPCookieProcessor(http.cookiejar.CookieJar()),
)


def call(name, **arguments):
    headers = {"content-type": "application/json", "origin": URL, "idempotency-key": uuid.uuid4().hex}
    request = urllib.request.Request(f"{URL}/_calls/{name}", json.dumps(arguments).encode(), headers)
    try:
        body = browser.open(request, timeout=30).read()
    except urllib.error.HTTPError as refusal:
        raise SystemExit(f"{name} got {refusal.code}: {refusal.read().decode()}")
    return json.loads(body or "null")


def wait_for_server():
    for _ in range(300):
        try:
            return browser.open(f"{URL}/healthz", timeout=5)
        except OSError:
            time.sleep(0.1)
    raise SystemExit("the server didn't start")


def publish_largest_shift():
    shift = call("drafts/create", details=LARGEST)
    call("drafts/publish", id=shift, seen=LARGEST)
    return shift


def play_and_review(shift):
    for number, name in enumerate(GOODS):
        call("runs/place", id=shift, pallet=name, lane=number // 6)

    # Four lanes of six have 60 pairs, and six lanes of four have 36.
    review = call("reviews/overview", id=shift)
    assert len(review["own"]["moves"]) == 48 + 2 * 60
    assert len(review["best"]["moves"]) == 48 + 2 * 36


def longest_wait(slow_work, save):
    """Saves over and over during the work. Returns the slowest save's share of the whole time."""
    with ThreadPoolExecutor() as pool:
        times = [time.monotonic()]
        work = pool.submit(slow_work)
        while len(times) < 2 or not work.done():
            save()
            times.append(time.monotonic())
        work.result()
    return max(end - start for start, end in zip(times, times[1:])) / (times[-1] - times[0])


def check_that_searching_holds_nobody_up(shift):
    searches = {
        "par": lambda: call("drafts/par", plan=LARGEST["plan"]),
        "publish": publish_largest_shift,
    }

    def save():
        call("shifts/set_open", id=shift, is_open=True)

    # A busy machine can slow any one save, so the best of several tries counts.
    waits = {name: min(longest_wait(work, save) for _ in range(8)) for name, work in searches.items()}
    assert max(waits.values()) < 0.5, waits


# With one core, every call shares it with the search.
server = subprocess.Popen([os.environ["PROGRAM"]], env={**os.environ, **ADMIN, "STET_CORES": "1"})
try:
    wait_for_server()
    call("account/sign_in", email=ADMIN["ADMIN_EMAIL"], password=ADMIN["ADMIN_PASSWORD"])
    largest = publish_largest_shift()
    play_and_review(largest)
    check_that_searching_holds_nobody_up(largest)
finally:
    server.terminate()
    server.wait()
