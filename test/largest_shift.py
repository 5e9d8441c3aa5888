#!/usr/bin/env python3
"""Publishes, plays and reviews the largest shift that's allowed, on the built server."""
import time
from concurrent.futures import ThreadPoolExecutor

from served import GOODS, published, server, signed_in, steps

# The pallets leave in the order that they came, so every pair in a lane costs two moves.
PLAN = {"depths": [6] * 6, "steps": steps("delivery") + steps("surprise")}


def publish_largest_shift():
    return published(admin, PLAN["depths"], PLAN["steps"], title="Largest")


def play_and_review(shift):
    for number, name in enumerate(GOODS):
        call("runs/place", id=shift, pallet=name, lane=number // 6)

    # Four lanes of six have 60 pairs, and six lanes of four have 36.
    review = call("reviews/overview", id=shift)
    assert len(review["own"]["moves"]) == 48 + 2 * 60
    assert len(review["best"]["moves"]) == 48 + 2 * 36


def longest_wait(slow_work, save):
    """Saves over and over during the work. Returns the slowest save's share of the whole time."""
    with ThreadPoolExecutor() as pool:
        times = [time.monotonic()]
        work = pool.submit(slow_work)
        while len(times) < 2 or not work.done():
            save()
            times.append(time.monotonic())
        work.result()
    return max(end - start for start, end in zip(times, times[1:])) / (times[-1] - times[0])


def check_that_searching_holds_nobody_up(shift):
    searches = {
        "par": lambda: call("drafts/par", plan=PLAN),
        "publish": publish_largest_shift,
    }

    def save():
        call("shifts/set_open", id=shift, is_open=True)

    # A busy machine can slow any one save, so the best of several tries counts.
    waits = {name: min(longest_wait(work, save) for _ in range(8)) for name, work in searches.items()}
    assert max(waits.values()) < 0.5, waits


def check_that_searching_is_quick():
    began = time.monotonic()
    hindsight = call("drafts/par", plan=PLAN)
    searched = time.monotonic()
    publish_largest_shift()
    took = searched - began, time.monotonic() - searched
    print(f"the editor's search took {took[0]:.2f} s, and Publish {took[1]:.2f} s")
    assert hindsight["extra_moves"] == 72 and max(took) < 5, (hindsight, took)


def check_that_a_copy_is_noticed(shift):
    assert call("drafts/spoiled_by", id=call("drafts/duplicate", id=shift)) == "Largest"


# With one core, every call shares it with the search.
with server(STET_CORES="1"):
    admin = signed_in("admin")
    call = admin.call
    largest = publish_largest_shift()
    play_and_review(largest)
    check_that_searching_is_quick()
    check_that_searching_holds_nobody_up(largest)
    check_that_a_copy_is_noticed(largest)
