#!/usr/bin/env python3
"""Starts the built server on data that the first release saved.

Two players are both named "ann", and two invitations "Ivy" and "ivy". An admin closed Sam's shift,
Monday, after the first ann had put Apples in lane A. Every password is served.PASSWORD.
"""
import zipfile
from pathlib import Path

from served import server, signed_in

zipfile.ZipFile(Path(__file__).with_name("first_release_data.zip")).extractall("old")

with server(DATA="old", DATA_THERE="1"):
    admin, sam, ann, other_ann = map(signed_in, ["admin", "sam", "ann", "ann2"])

    [card] = sam.call("shifts/list")
    assert card["heading"]["status"] == "closed" and not card["is_closed_by_admin"], card
    monday = card["heading"]["id"]
    sam.call("shifts/set_open", id=monday, is_open=True)

    goods = ["apples", "books", "coffee", "drums", "eggs"]
    for player, lanes in [(ann, [0, 0, 1, 1]), (other_ann, [0, 1, 1, 0, 0])]:
        for pallet, lane in zip(goods[-len(lanes):], lanes):
            player.call("runs/place", id=monday, pallet=pallet, lane=lane)
    standings = ann.call("reviews/overview", id=monday)["standings"]
    assert [(it["name"], it["moves"]) for it in standings] == [("ann", 9), ("ann", 13)], standings

    totals = [(it["name"], it["is_me"], it["place"], it["points"]) for it in ann.call("overall/totals")]
    assert totals == [("ann", False, 1, 2), ("ann", True, 2, 1)], totals

    # The page finds turning points from a run's moves and the hindsight run that was saved.
    rival = ann.call("reviews/run_by", id=monday, player_id=standings[1]["player_id"])
    assert (len(rival["board"]["moves"]), len(rival["best"]["moves"])) == (13, 9), rival

    third = admin.refusal("people/invite", name="ann", email="ann3@example.com", role="player")
    assert "That name is taken." in third, third
    admin.call("people/invite", name="ivy", email="ivy2@example.com", role="player")
