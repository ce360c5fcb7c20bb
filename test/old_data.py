#!/usr/bin/env python3
"""Starts the built server on old_data.tgz, which the build at commit 1924a10 saved.

It has rows that today's rules would refuse, so no scene could make them. Bo's name and that of Ann's
character have line breaks. Cy has no character, and has had one link acknowledged twice.
"""
import pathlib
import tarfile

from built_server import inbox, running_server, signed_in


def check_line_breaks(battle, moss):
    ann, bo = signed_in("ann"), signed_in("bo")
    bo.call("drawings/log", character_id=moss, kind="sketch", link="https://gallery.example/b", caption="")
    notice = inbox.get(timeout=60).text.splitlines()
    assert notice[0] == "Sir Moss, by Bo Sign in again", notice

    # A name that's left as it was isn't a new one.
    sheet = ann.call("characters/one", battle_id=battle, id=moss)["sheet"]
    ann.call("characters/update", id=moss, change={"was": sheet, "now": sheet | {"looks": "A red dragon"}})


def check_same_link(battle, host, drawings):
    """Both are Cy's, so neither has a warning."""
    for drawing, other in [drawings, reversed(drawings)]:
        same_link = host.call("gallery/one", battle_id=battle, id=drawing["id"])["same_link"]
        assert [it["id"] for it in same_link["pieces"]] == [other["id"]], same_link
        assert same_link["more"] == 0 and same_link.get("forerunner") is None, same_link


def main():
    with tarfile.open(pathlib.Path(__file__).with_name("old_data.tgz")) as saved:
        saved.extractall()
    with running_server() as host:
        [battle] = host.call("battles/lobby")["battles"]
        assert (battle["red"]["points"], battle["blue"]["points"]) == (0, 18), battle
        drawings = host.call("gallery/in_battle", battle_id=battle["id"])
        assert [it["points"] for it in drawings] == [8, 10], drawings
        assert host.call("reservations/standing", battle_id=battle["id"]) == []
        check_same_link(battle["id"], host, drawings)
        check_line_breaks(battle["id"], drawings[0]["character_id"])

        # Moss has now been rewritten, and only the new drawing has kept his sheet.
        ids = [it["id"] for it in host.call("gallery/in_battle", battle_id=battle["id"])]
        kept = [host.call("gallery/one", battle_id=battle["id"], id=it).get("old_sheet") for it in ids]
        assert [sheet and sheet["looks"] for sheet in kept] == ["A green knight", None, None], kept


main()
