#!/usr/bin/env python3
"""Times the turning points of the slowest shifts that we know, in Chromium, on the built server.

A scene can't do this, since its clock stands still while a worker runs.
"""
import time

from browsing import chromium
from served import GOODS, URL, published, server, signed_in, steps


def announced(positions):
    return steps("announced", [GOODS[at] for at in positions])


ALL_IN = steps("delivery")
ALL_SURPRISES = [6] * 6, ALL_IN + steps("surprise"), "AAAAAABBBBBBCCCCCCDDDDDD"

# These two were the slowest of some thousands of random shifts, of any size and of nine places.
SCRAMBLED = [7, 4, 13, 21, 16, 2, 14, 15, 1, 10, 20, 12, 3, 17, 19, 9, 22, 6, 5, 0, 18, 8, 11, 23]
ALL_ANNOUNCED = [6, 6, 5, 5, 4, 4], ALL_IN + announced(SCRAMBLED), "CADFBEDAEBADDCFBACEEBDCA"
NINE_PLACES = (
    [1, 1, 2, 2, 3],
    ALL_IN[:9] + announced([1, 2, 0, 3, 4, 6])
    + ALL_IN[9:15] + announced([5, 7, 8, 10, 11, 12])
    + ALL_IN[15:21] + announced([9, 13, 15, 14, 16, 18])
    + ALL_IN[21:] + announced([19, 20, 17, 22, 23, 21]),
    "CEAECEBDDABCCEEDBECCDBDA",
)


def summary_of(depths, sequence, lanes):
    shift, other = published(admin, depths, sequence), published(admin, depths, sequence)
    for pallet, lane in zip(GOODS, lanes):
        admin.call("runs/place", id=shift, pallet=pallet, lane=ord(lane) - ord("A"))

    began = time.monotonic()
    tab.send("Page.navigate", url=f"{URL}/shifts/{shift}/review")
    tab.wait_for("Step by step", began + 10)
    admin.call("runs/place", id=other, pallet=GOODS[0], lane=0)
    tab.wait_for(" unavoidable, ", began + 10)
    summary = tab.run("document.querySelector('.summary').innerText")
    print(f"{time.monotonic() - began:.1f} s: {summary!r}")
    return summary


with server(), chromium() as tab:
    admin = signed_in("admin")
    tab.sign_in_as(admin)

    assert summary_of(*ALL_SURPRISES).startswith("120 extra moves: 72 unavoidable, 0 misjudged, 48 bad luck.")
    assert "These are estimates." in summary_of(*ALL_ANNOUNCED)
    assert "These are estimates." not in summary_of(*NINE_PLACES)
