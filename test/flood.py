#!/usr/bin/env python3
"""One member sends the built server all that it will take, with every text as long as it can be.
The host, who may send far more messages, does so too.

Everyone else's screens still have to load, and the host has to be able to finish the battle.
"""
import sys
from concurrent.futures import ThreadPoolExecutor

from built_server import Refused, log_longest, new_player, open_battle, open_every_screen, running_server

# How many of the drawings are flooded with messages. slow/whole_flood.sh asks for all of them.
DISCUSSED = int(sys.argv[1]) if len(sys.argv) > 1 else 20


def send_until_refused(send, most):
    """Returns what each call returned, from `most` tries at the most."""
    replies = []
    try:
        while len(replies) < most:
            replies.append(send(len(replies)))
    except Refused as refusal:
        assert refusal.status == 403, refusal
    return replies


def flood_with_messages(writers, drawing):
    for writer in writers:
        send_until_refused(lambda _: writer.call("talk/send", drawing_id=drawing, text="🐸" * 1_000), 5_000)


def finish(battle, host, drawings):
    for drawing in drawings:
        seen = {"id": drawing, "kind": "sketch", "status": "pending"}
        host.call("decisions/decide", seen=seen, decision="turn_down", note="It's spam.")
    host.call("hosting/close_now", id=battle)
    host.call("hosting/announce", id=battle, seen={"red": 0, "blue": 0})


def main():
    with running_server() as host:
        battle = open_battle(host)
        artist, owner = new_player(0, battle), new_player(1, battle)
        drawings = send_until_refused(lambda number: log_longest(artist, owner, number), 5_000)
        assert len(drawings) == 1_000, len(drawings)
        with ThreadPoolExecutor(8) as callers:
            list(callers.map(lambda drawing: flood_with_messages([artist, host], drawing), drawings[:DISCUSSED] * 2))
        open_every_screen(battle, host, owner, drawings[0])
        finish(battle, host, drawings)


main()
