#!/usr/bin/env python3
"""Times "Overall" on the built server, after a large group has played many shifts.

Nothing limits either number, so to try others, pass the players and then the shifts.
"""
import sys
import time
from concurrent.futures import ThreadPoolExecutor

from served import invited, published, server, signed_in, steps

PLAYERS, SHIFTS = map(int, sys.argv[1:] or [40, 60])
STEPS = steps("delivery", ["apples", "books"]) + steps("announced", ["apples"])


def play(number):
    """Players with an even number always bury the Apples, and the others never do."""
    for shift in shifts:
        players[number].call("runs/place", id=shift, pallet="apples", lane=0)
        players[number].call("runs/place", id=shift, pallet="books", lane=number % 2)


def timed(route):
    began = time.monotonic()
    reply = players[0].call(route)
    took = time.monotonic() - began
    print(f"{route} took {took * 1000:.0f} ms")
    assert took < 5
    return reply


with open("log", "w") as log, server(log):
    admin = signed_in("admin")
    names = [f"p{number:04}" for number in range(PLAYERS)]
    players = [invited(admin, name, name) for name in names]
    shifts = [published(admin, [2, 2], STEPS) for _ in range(SHIFTS)]
    with ThreadPoolExecutor(8) as pool:
        list(pool.map(play, range(PLAYERS)))

    timed("shifts/list")
    rows = [(it["place"], it["name"], it["played"], it["wins"], it["points"]) for it in timed("overall/totals")]
    losers, winners = names[0::2], names[1::2]
    assert rows == (
        [(1, name, SHIFTS, SHIFTS, SHIFTS * (1 + len(losers))) for name in winners]
        + [(1 + len(winners), name, SHIFTS, 0, SHIFTS) for name in losers]
    ), rows
