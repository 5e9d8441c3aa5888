#!/usr/bin/env python3
"""Invites people under the longest names that are allowed, on the built server."""
from served import server, signed_in

# These take the most bytes, and grow the most when their capitals are ignored.
LETTERS = ["\U00010400", "\u0390", "\U0001d160"]

with server():
    admin = signed_in("admin")
    for number, letter in enumerate(LETTERS):
        admin.call("people/invite", name=letter * 100, email=f"{number}@example.com", role="player")
        refusal = admin.refusal("people/invite", name=letter * 100, email="b@example.com", role="player")
        assert "That name is taken." in refusal, refusal

    # The page stops a longer name before it's sent, so no scene sees the server refuse one.
    refusal = admin.refusal("people/invite", name="n" * 101, email="b@example.com", role="player")
    assert "Enter a name of up to 100 characters." in refusal, refusal
