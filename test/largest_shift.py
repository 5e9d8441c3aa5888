#!/usr/bin/env python3
"""Publishes, plays and reviews the largest shift that's allowed, on the built server."""
import http.cookiejar
import json
import os
import subprocess
import time
import urllib.error
import urllib.request
import uuid

GOODS = """apples bikes books carrots chairs coffee drills drums eggs fish grapes guitars helmets
lamps milk paint pizza plants radios shirts sweets tents wheat wine""".split()
ADMIN = {"ADMIN_EMAIL": "admin@example.com", "ADMIN_PASSWORD": "a-long-password"}
URL = os.environ["URL"]

browser = urllib.request.build_opener(
    urllib.request.ProxyHandler({}),
    urllib.request.HTTPCookieProcessor(http.cookiejar.CookieJar()),
)


def call(name, **arguments):
    headers = {"content-type": "application/json", "origin": URL, "idempotency-key": uuid.uuid4().hex}
    request = urllib.request.Request(f"{URL}/_calls/{name}", json.dumps(arguments).encode(), headers)
    started = time.monotonic()
    try:
        body = browser.open(request, timeout=30).read()
    except urllib.error.HTTPError as refusal:
        raise SystemExit(f"{name} got {refusal.code}: {refusal.read().decode()}")
    print(f"{name}: {time.monotonic() - started:.3f} s")
    return json.loads(body or "null")


def wait_for_server():
    for _ in range(300):
        try:
            return browser.open(f"{URL}/healthz", timeout=5)
        except OSError:
            time.sleep(0.1)
    raise SystemExit("the server didn't start")


def play_largest_shift():
    call("account/sign_in", email=ADMIN["ADMIN_EMAIL"], password=ADMIN["ADMIN_PASSWORD"])

    # The pallets leave in the order that they came, so every pair in a lane costs two moves.
    steps = [{"kind": kind, "pallet": name} for kind in ("delivery", "surprise") for name in GOODS]
    details = {"title": "Largest", "briefing": "", "plan": {"depths": [6] * 6, "steps": steps}}
    shift = call("drafts/create", details=details)
    call("drafts/publish", id=shift, seen=details)
    for number, name in enumerate(GOODS):
        call("runs/place", id=shift, pallet=name, lane=number // 6)

    # Four lanes of six have 60 pairs, and six lanes of four have 36.
    review = call("reviews/overview", id=shift)
    assert len(review["own"]["moves"]) == 48 + 2 * 60
    assert len(review["best"]["moves"]) == 48 + 2 * 36


server = subprocess.Popen([os.environ["PROGRAM"]], env={**os.environ, **ADMIN})
try:
    wait_for_server()
    play_largest_shift()
finally:
    server.terminate()
    server.wait()
