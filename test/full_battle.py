#!/usr/bin/env python3
"""Twenty members fill a battle on the built server, with every text as long as it can be.

The next drawing has to be refused, and every screen has to load.
"""
from concurrent.futures import ThreadPoolExecutor

from built_server import Refused, enter, log_longest, new_player, open_battle, running_server, timed


def fill(artists, owner):
    """Returns the id of each artist's last drawing."""
    def log_all(artist):
        return [log_longest(artist, owner, number) for number in range(1_000)][-1]

    with ThreadPoolExecutor(4) as callers:
        return list(callers.map(log_all, artists))


def check_is_full(artist, owner):
    try:
        log_longest(artist, owner, 0)
    except Refused as refusal:
        assert refusal.status == 403 and "This battle is full" in str(refusal), refusal
    else:
        raise AssertionError("a full battle took another drawing")


def open_every_screen(battle, host, owner, drawing):
    piece = timed(owner, "gallery/one", battle_id=battle, id=drawing)["piece"]
    timed(host, "battles/lobby")
    timed(host, "battles/one", id=battle)
    timed(host, "desks/host_desk", battle_id=battle)
    timed(host, "talk/about", drawing_id=drawing)
    timed(owner, "desks/studio", battle_id=battle)
    timed(owner, "scoreboard/of_battle", battle_id=battle)
    timed(owner, "characters/in_play", battle_id=battle)
    timed(owner, "characters/one", battle_id=battle, id=owner.character)
    timed(owner, "gallery/of_character", character_id=owner.character)
    timed(owner, "profiles/of_player", battle_id=battle, id=piece["artist_id"])
    assert len(timed(owner, "gallery/in_battle", battle_id=battle)) == 20_000


def main():
    with running_server() as host:
        battle = open_battle(host)
        ann, bo = new_player(1, battle), new_player(0, battle)
        herons = [new_player(2 * number, battle) for number in range(1, 21)]
        ann.call("profiles/set_wants_mail", is_wanted=False)  # The relay here is slower than the server.
        drawings = fill(herons, ann)
        check_is_full(bo, ann)
        open_every_screen(battle, host, ann, drawings[0])

        another = open_battle(host)
        for player in [ann, bo]:
            enter(player, another)
        log_longest(bo, ann, 0)


main()
