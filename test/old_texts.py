#!/usr/bin/env python3
"""Starts the built server on old_texts.tgz, which the build at commit 2f28980 saved.

Bo has sent 517 messages, 47 of them about a drawing that he has withdrawn. His name, Moss's, the
title and the red team's have direction marks. His portfolio and his first drawing's link end in U+00A0.
"""
import pathlib
import tarfile

from built_server import Refused, running_server, signed_in


def refusal(person, export, **arguments):
    try:
        person.call(export, **arguments)
    except Refused as refused:
        return str(refused)
    raise AssertionError(f"{export} wasn't refused")


def check_links(bo, moss):
    assert bo.call("profiles/mine")["portfolio"] == "https://bo.example/work\u00a0"
    again = refusal(bo, "drawings/log", character_id=moss, kind="sketch", link="https://art.example/knight", caption="")
    assert "already logged that link" in again, again


def check_names(battle, host, ann, moss):
    sheet = ann.call("characters/one", battle_id=battle["id"], id=moss)["sheet"]
    saved = ann.call("characters/update", id=moss, change={"was": sheet, "now": sheet | {"looks": "A red dragon"}})
    assert (saved["name"], saved["looks"]) == ("Moss\u202e", "A red dragon"), saved
    setup = battle["setup"]
    saved = host.call("hosting/update", id=battle["id"], change={"was": setup, "now": setup | {"theme": "Frogs"}})
    assert (saved["title"], saved["red_name"], saved["theme"]) == ("Spring\u202e", "Foxes\u2067", "Frogs"), saved


def check_messages(ann, bo, moss):
    drawing = bo.call("drawings/log", character_id=moss, kind="sketch", link="https://art.example/new", caption="")
    assert "500 messages in this battle" in refusal(bo, "talk/send", drawing_id=drawing, text="Hi")
    ann.call("talk/send", drawing_id=drawing, text="Hi")
    seen = {"id": drawing, "kind": "sketch", "status": "pending"}
    bo.call("decisions/decide", seen=seen, decision="withdraw", note="Sorry.")
    assert [it["text"] for it in ann.call("talk/about", drawing_id=drawing)] == ["Hi", "Sorry."]


def main():
    with tarfile.open(pathlib.Path(__file__).with_name("old_texts.tgz")) as saved:
        saved.extractall()
    with running_server() as host:
        [battle] = host.call("battles/lobby")["battles"]
        assert (battle["red"]["points"], battle["blue"]["points"]) == (0, 10), battle
        ann, bo = signed_in("ann"), signed_in("bo")
        moss = host.call("gallery/in_battle", battle_id=battle["id"])[0]["character_id"]
        check_links(bo, moss)
        check_names(battle, host, ann, moss)
        check_messages(ann, bo, moss)


main()
