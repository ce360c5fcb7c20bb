#!/usr/bin/env python3
"""Twenty members fill a battle on the built server, with every text as long as it can be.

The next drawing has to be refused, every screen has to load, and the host has to be able to finish.
"""
import json
from concurrent.futures import ThreadPoolExecutor

from built_server import Refused, enter, log_longest, new_player, open_battle, open_every_screen, running_server, timed


def fill(artists, owner):
    """Returns the id of each artist's last drawing."""
    def log_all(artist):
        return [log_longest(artist, owner, number) for number in range(1_000)][-1]

    with ThreadPoolExecutor(4) as callers:
        return list(callers.map(log_all, artists))


def reserve(artist, owner):
    return artist.call("reservations/reserve", character_id=owner.character)


def check_is_full(artist, owner):
    for attempt in [lambda: log_longest(artist, owner, 0), lambda: reserve(artist, owner)]:
        try:
            attempt()
        except Refused as refusal:
            reason = "This battle is full. It has taken 20,000 drawings, which is the limit."
            assert refusal.status == 403 and reason in str(refusal), refusal
        else:
            raise AssertionError("a full battle took another drawing or reservation")


def check_is_small(export, reply):
    """A browser takes a minute to draw 20,000 rows, so only a data table may be sent them all."""
    size = len(json.dumps(reply, ensure_ascii=False).encode())
    assert size < 500_000, f"{export} sent {size} bytes"


def check_screens(battle, host, owner, drawing):
    replies = open_every_screen(battle, host, owner, drawing)
    assert [len(it) for it in replies.pop("gallery/in_battle")] == [20_000, 20_000]
    assert [len(it) for it in replies["reservations/standing"]] == [1, 1]
    assert replies["reservations/own"][0]["hold"]["hours_left"] == 71
    for export in replies:
        for reply in replies[export]:
            check_is_small(export, reply)


def check_same_link(battle, owner, drawings):
    """Each artist's last drawing has the same link."""
    first, *others = sorted(drawings)
    showing = timed(owner, "gallery/one", battle_id=battle, id=others[-1])
    check_is_small("gallery/one", showing)
    same_link = showing["same_link"]
    assert [it["id"] for it in same_link["pieces"]] == [first, *others[:9]], same_link
    assert (same_link["more"], same_link["forerunner"]["id"]) == (9, first), same_link


def clear(battle, host):
    backlogs = [it["backlog"] for it in host.call("desks/host_desk", battle_id=battle)["artists"]]
    assert [it["count"] for it in backlogs] == [1_000] * 20, backlogs
    for backlog in backlogs:
        timed(host, "decisions/turn_down_all", battle_id=battle, seen=backlog, note="🐸" * 1_000)


def main():
    with running_server() as host:
        battle = open_battle(host)
        ann, bo = new_player(1, battle), new_player(0, battle)
        herons = [new_player(2 * number, battle) for number in range(1, 21)]
        ann.call("profiles/set_wants_mail", is_wanted=False)  # The relay here is slower than the server.
        reserve(ann, bo)
        drawings = fill(herons, ann)
        check_is_full(bo, ann)
        check_screens(battle, host, ann, drawings[0])
        check_same_link(battle, ann, drawings)

        clear(battle, host)
        check_is_full(bo, ann)
        check_screens(battle, host, ann, drawings[0])
        host.call("hosting/close_now", id=battle)
        assert host.call("reservations/standing", battle_id=battle) == []
        timed(host, "hosting/announce", id=battle, seen={"red": 0, "blue": 0})

        another = open_battle(host)
        for player in [ann, bo]:
            enter(player, another)
        log_longest(bo, ann, 0)


main()
