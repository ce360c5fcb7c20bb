#!/usr/bin/env python3
"""Plays a battle of 3,000 drawings on the built server, and checks it against a plain model.

Owners, artists and the host decide on the drawings in a shuffled order, several at once, and the
server is killed and started again. Then the host and each player have to be shown the model's
totals, tallies and waiting list, and its points for every drawing that they may see.
"""
import random
from concurrent.futures import ThreadPoolExecutor
from types import SimpleNamespace

from built_server import new_player, open_battle, running_server, timed

PLAYERS, DRAWINGS = 8, 3_000
VALUES = {"finished": [10, 8, 6, 4, 2], "sketch": [5, 4, 3, 2, 1]}
STATUS_AFTER = {
    "acknowledge": "acknowledged",
    "reclassify": "acknowledged",
    "dispute": "disputed",
    "turn_down": "turned_down",
    "withdraw": "withdrawn",
}

# What may become of a drawing, as who decides what.
ACKNOWLEDGED_FATES = [
    [("owner", "acknowledge")],
    [("host", "acknowledge")],
    [("owner", "dispute"), ("owner", "acknowledge")],
    [("owner", "dispute"), ("host", "acknowledge")],
    [("owner", "dispute"), ("host", "reclassify")],
    [("owner", "acknowledge"), ("host", "reclassify"), ("host", "reclassify")],
    [("host", "turn_down"), ("host", "acknowledge")],
    [("host", "turn_down"), ("host", "reclassify")],
]
OTHER_FATES = [
    [],
    [("owner", "dispute")],
    [("artist", "withdraw")],
    [("owner", "dispute"), ("artist", "withdraw")],
    [("owner", "dispute"), ("host", "turn_down")],
    [("owner", "acknowledge"), ("host", "turn_down")],
]


def log_drawing(number, players):
    artist, owner = random.sample(players, 2)
    kind = random.choice(list(VALUES))
    link = f"https://gallery.example/{number}"
    drawing_id = artist.call("drawings/log", character_id=owner.character, kind=kind, link=link, caption="")
    is_gift = artist.team == owner.team

    # Only gifts are acknowledged for the first two players, so they stay on the waiting list.
    is_neglected = owner in players[:2] and not is_gift
    fate = random.choice(OTHER_FATES if is_neglected else ACKNOWLEDGED_FATES + OTHER_FATES)
    return SimpleNamespace(
        id=drawing_id, artist=artist, owner=owner, is_gift=is_gift, kind=kind, status="pending", fate=fate
    )


def settle(drawing, host):
    people = {"artist": drawing.artist, "owner": drawing.owner, "host": host}
    for who, decision in drawing.fate:
        seen = {"id": drawing.id, "kind": drawing.kind, "status": drawing.status}
        people[who].call("decisions/decide", seen=seen, decision=decision, note="Because.")
        drawing.status = STATUS_AFTER[decision]
        if decision == "reclassify":
            drawing.kind = "sketch" if drawing.kind == "finished" else "finished"


def score(players, drawings):
    """Gives each drawing its `points`, and each player their `tally`."""
    for player in players:
        player.tally = {"points": 0, "drawn": 0, "received": 0, "on_the_way": 0}
    for drawing in drawings:
        drawing.points = 0
        if drawing.is_gift:
            continue
        if drawing.status == "acknowledged":
            earlier = drawing.owner.tally["received"]
            drawing.points = VALUES[drawing.kind][earlier] if earlier < 5 else 1
            drawing.artist.tally["points"] += drawing.points
            drawing.artist.tally["drawn"] += 1
            drawing.owner.tally["received"] += 1
        elif drawing.status in ("pending", "disputed"):
            drawing.owner.tally["on_the_way"] += 1


def play(host):
    battle = open_battle(host)
    players = [new_player(number, battle) for number in range(PLAYERS)]
    drawings = [log_drawing(number, players) for number in range(DRAWINGS)]
    with ThreadPoolExecutor(4) as callers:
        list(callers.map(lambda drawing: settle(drawing, host), random.sample(drawings, len(drawings))))
    return battle, players, drawings


def expect(what, shown, expected):
    assert shown == expected, f"{what}: the server says {shown}, and the model says {expected}"


def check_scoreboard(viewer, battle, players):
    summary = viewer.call("battles/one", id=battle)
    for team in ["red", "blue"]:
        expect(team, summary[team]["points"], sum(it.tally["points"] for it in players if it.team == team))

    board = viewer.call("scoreboard/of_battle", battle_id=battle)
    tallies = {it["name"]: it["tally"] for it in board["ranking"]}
    expect("tallies", tallies, {it.name: it.tally for it in players})
    ranked = [it["tally"]["points"] for it in board["ranking"]]
    expect("ranking", ranked, sorted((it.tally["points"] for it in players), reverse=True))
    waiting = sorted(it["owner"]["name"] for it in board["waiting"])
    expect("waiting", waiting, [it.name for it in players[:2]])


def check_gallery(viewer, battle, drawings, is_host):
    visible = [
        it
        for it in drawings
        if is_host or viewer in (it.artist, it.owner) or it.status not in ("withdrawn", "turned_down")
    ]
    pieces = viewer.call("gallery/in_battle", battle_id=battle)
    expect("number of drawings", len(pieces), len(visible))
    for piece, drawing in zip(pieces, reversed(visible)):
        for field in ["id", "kind", "status", "points"]:
            expect(f"{field} of {drawing.id}", piece[field], getattr(drawing, field))


def main():
    random.seed(1)
    with running_server() as host:
        battle, players, drawings = play(host)
    score(players, drawings)
    with running_server() as host:
        timed(host, "battles/one", id=battle)
        for export in ["scoreboard/of_battle", "gallery/in_battle", "desks/host_desk"]:
            timed(host, export, battle_id=battle)
        for viewer in [host, *players]:
            check_scoreboard(viewer, battle, players)
            check_gallery(viewer, battle, drawings, is_host=viewer is host)


main()
