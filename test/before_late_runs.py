#!/usr/bin/env python3
"""Starts the built server on data that was saved before a run could be late.

Sam closed Monday with Bo on 13 moves. Ann then finished on 9, and Cy has put Apples in lane A. Sam
also published Stairs, with a hindsight run of 4 extra moves where 0 is possible. The mailboxes "you"
and "hidden" have accounts named "Ann (you)" and "Ann" plus U+200B, and "ivy" has an invitation as
"Ivy (you)". Every password is served.PASSWORD.
"""
import zipfile
from pathlib import Path

from served import GOODS, server, signed_in

zipfile.ZipFile(Path(__file__).with_name("before_late_runs_data.zip")).extractall("old")


def ranking(reader, shift):
    return [(it["name"], it["moves"]) for it in reader.call("reviews/overview", id=shift)["standings"]]


with server(DATA="old", DATA_THERE="1"):
    sam, ann, cy = map(signed_in, ["sam", "ann", "cy"])
    stairs, monday = (card["heading"]["id"] for card in sam.call("shifts/list"))

    for pallet, lane in zip(["books", "coffee", "drums", "eggs"], [1, 1, 0, 0]):
        cy.call("runs/place", id=monday, pallet=pallet, lane=lane)
    for reader in [sam, ann, cy]:
        assert ranking(reader, monday) == [("Ann", 9), ("Bo", 13)]
        assert reader.call("reviews/overview", id=monday)["is_own_late"] == (reader is cy)

    # The page shows this as "at most 4".
    review = sam.call("reviews/overview", id=stairs)
    assert (len(review["best"]["moves"]) - len(review["steps"]), review["is_best_optimal"]) == (4, False)

    for mailbox, name in [("you", "Ann (you)"), ("hidden", "Ann\u200b")]:
        player = signed_in(mailbox)
        for pallet, lane in zip(GOODS, "ACBABCFBEDBBDDE"):
            player.call("runs/place", id=stairs, pallet=pallet, lane=ord(lane) - ord("A"))
        assert ranking(player, stairs)[-1] == (name, 26)

    # Names that were saved are compared as new ones are, and an invitation can be sent again.
    assert "That name is taken." in sam.refusal("people/invite", name="A\u00adnn", email="new@example.com", role="player")
    sam.call("people/invite", name="Ivy (you)", email="ivy@example.com", role="player")
