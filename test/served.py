"""Starts the built server for a script, and calls it as the page would."""
import contextlib
import http.cookiejar
import json
import os
import re
import subprocess
import time
import urllib.error
import urllib.request
import uuid
from pathlib import Path

URL = os.environ["URL"]
PASSWORD = "a-long-password"
GOODS = """apples bikes books carrots chairs coffee drills drums eggs fish grapes guitars helmets
lamps milk paint pizza plants radios shirts sweets tents wheat wine""".split()


class Refused(Exception):
    pass


class Browser:
    def __init__(self):
        self.cookies = http.cookiejar.CookieJar()
        self.open = urllib.request.build_opener(
            urllib.request.ProxyHandler({}),
            urllib.request.HTTPCookieProcessor(self.cookies),
        ).open

    def call(self, route, **arguments):
        headers = {"content-type": "application/json", "origin": URL, "idempotency-key": uuid.uuid4().hex}
        request = urllib.request.Request(f"{URL}/_calls/{route}", json.dumps(arguments).encode(), headers)
        try:
            body = self.open(request, timeout=30).read()
        except urllib.error.HTTPError as refusal:
            raise Refused(f"{route} got {refusal.code}: {refusal.read().decode()}") from None
        return json.loads(body or "null")

    def refusal(self, route, **arguments):
        try:
            self.call(route, **arguments)
        except Refused as why:
            return str(why)
        raise SystemExit(f"{route} wasn't refused")


def signed_in(mailbox):
    browser = Browser()
    browser.call("account/sign_in", email=f"{mailbox}@example.com", password=PASSWORD)
    return browser


def invited(staff, mailbox, name):
    """This reads their mail from the server's log, which has to be in the file "log"."""
    staff.call("people/invite", name=name, email=f"{mailbox}@example.com", role="player")
    deadline = time.monotonic() + 30
    while not (link := re.search(rf'to "{mailbox}@.*?/reset#(\w+)"', Path("log").read_text(), re.DOTALL)):
        assert time.monotonic() < deadline, f"no mail for {mailbox}"
        time.sleep(0.02)
    Browser().call("reset/set_password", code=link[1], password=PASSWORD)
    return signed_in(mailbox)


def steps(kind, pallets=GOODS):
    return [{"kind": kind, "pallet": pallet} for pallet in pallets]


def published(author, depths, sequence, title="Monday"):
    """Returns the shift's id."""
    details = {"title": title, "briefing": "", "plan": {"depths": depths, "steps": sequence}}
    shift = author.call("drafts/create", details=details)
    author.call("drafts/publish", id=shift, seen=details)
    return shift


def wait_for_server():
    for _ in range(300):
        try:
            return Browser().open(f"{URL}/healthz", timeout=5)
        except OSError:
            time.sleep(0.1)
    raise SystemExit("the server didn't start")


@contextlib.contextmanager
def server(log=None, **settings):
    usual = {"ADMIN_EMAIL": "admin@example.com", "ADMIN_PASSWORD": PASSWORD, "SMTP": "log"}
    process = subprocess.Popen([os.environ["PROGRAM"]], env={**os.environ, **usual, **settings}, stdout=log, stderr=log)
    try:
        wait_for_server()
        yield
    finally:
        process.terminate()
        process.wait()
