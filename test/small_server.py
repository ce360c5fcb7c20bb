#!/usr/bin/env python3
"""Two members send all the longest messages that they can to a server with 512 MB of memory.

The others still have to be able to log a drawing and acknowledge it.
"""
import os
import sys
from concurrent.futures import ThreadPoolExecutor

from built_server import Refused, log_longest, new_player, open_battle, running_server

# Otherwise a member moves on to the next drawing once they're refused. slow/whole_flood.sh sets it.
KEEPS_TRYING = "--keep-trying" in sys.argv


def discuss(artist, drawing):
    """Returns how many of fifty messages were taken."""
    taken = 0
    for _ in range(50):
        try:
            artist.call("talk/send", drawing_id=drawing, text="🐸" * 1_000)
            taken += 1
        except Refused as refusal:
            assert refusal.status == 403 and "500 messages in this battle" in str(refusal), refusal
            if not KEEPS_TRYING:
                break
    return taken


def main():
    os.environ["STET_MEMORY"] = "512M"
    with running_server() as host, ThreadPoolExecutor(8) as callers:
        battle = open_battle(host)
        bo, ann, cy, di = [new_player(number, battle) for number in range(4)]
        for artist in [bo, cy]:
            drawings = [log_longest(artist, ann, number) for number in range(1_000)]
            taken = sum(callers.map(lambda drawing: discuss(artist, drawing), drawings))
            assert taken == 500, taken

        link = "https://art.example/pike"
        drawing = di.call("drawings/log", character_id=bo.character, kind="finished", link=link, caption="")
        seen = {"id": drawing, "kind": "finished", "status": "pending"}
        bo.call("decisions/decide", seen=seen, decision="acknowledge", note="")
        assert host.call("battles/one", id=battle)["red"]["points"] == 10


main()
