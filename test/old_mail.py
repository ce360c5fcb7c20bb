#!/usr/bin/env python3
"""Starts the built server on old_mail.tgz, which the build at commit c142072 saved.

Its mail relay had hung, so it left every kind of notice waiting. Each has to go out as it would have.
"""
import pathlib
import tarfile

from built_server import URL, inbox, running_server


def waiting_emails(battle_id, drawing_id):
    about_moss = ["Moss, by Bo", f"{URL}/battles/{battle_id}/drawings/{drawing_id}"]
    studio = f"{URL}/battles/{battle_id}/studio"
    return [
        ("ann", "Someone has drawn your character", about_moss),
        ("admin", "A drawing has been disputed", about_moss),
        ("bo", "A drawing has been disputed", about_moss),
        ("bo", "The host has ruled on your drawing", about_moss),
        ("bo", "The host has turned down your unsettled drawings", ["The reason is in each drawing's messages.", studio]),
        ("ann", "The host has ended your reservation", ["Your reservation of Pike has ended.", studio]),
        ("bo", "The host has removed the character that you reserved", ["Your reservation of Fern has ended.", studio]),
    ]


def main():
    with tarfile.open(pathlib.Path(__file__).with_name("old_mail.tgz")) as saved:
        saved.extractall()
    with running_server() as host:
        [battle] = host.call("battles/lobby")["battles"]
        [drawing] = host.call("gallery/in_battle", battle_id=battle["id"])
        ending = ["", f"You can turn these emails off at {URL}/account"]
        expected = [
            (f"{name}@example.com", subject, lines + ending)
            for name, subject, lines in waiting_emails(battle["id"], drawing["id"])
        ]
        sent = [inbox.get(timeout=60) for _ in expected]
        assert sorted((it.to, it.subject, it.text.splitlines()) for it in sent) == sorted(expected), sent


main()
