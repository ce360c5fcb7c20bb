#!/usr/bin/env python3
"""Plays a battle of 3,000 drawings on the built server, and checks the score against a plain model.

The drawings are settled in a shuffled order, by several callers at once, and the server is killed
and started again before the score is read.
"""
import contextlib
import email
import json
import os
import queue
import random
import socketserver
import subprocess
import threading
import time
import urllib.error
import urllib.request
from concurrent.futures import ThreadPoolExecutor
from datetime import datetime, timedelta, timezone

PLAYERS, DRAWINGS = 8, 3_000
VALUES = {"finished": [10, 8, 6, 4, 2], "sketch": [5, 4, 3, 2, 1]}
URL, PASSWORD = os.environ["URL"].rstrip("/"), "a-long-password"
inbox = queue.Queue()


class MailRelay(socketserver.StreamRequestHandler):
    def handle(self):
        with contextlib.suppress(ConnectionError):
            self.wfile.write(b"220 ready\r\n")
            for command in self.rfile:
                if command.startswith(b"DATA"):
                    self.wfile.write(b"354 go on\r\n")
                    self.read_message()
                self.wfile.write(b"250 ok\r\n")

    def read_message(self):
        message = b""
        for line in self.rfile:
            if line == b".\r\n":
                return inbox.put(email.message_from_bytes(message).get_payload(decode=True))
            message += line


class Person:
    def __init__(self):
        self.browser = urllib.request.build_opener(
            urllib.request.ProxyHandler({}), urllib.request.HTTPCookieProcessor()
        )

    def call(self, export, **arguments):
        headers = {"content-type": "application/json", "origin": URL}
        request = urllib.request.Request(f"{URL}/_calls/{export}", json.dumps(arguments).encode(), headers)
        try:
            return json.loads(self.browser.open(request, timeout=60).read() or "null")
        except urllib.error.HTTPError as refusal:
            raise SystemExit(f"{export} was refused: {refusal.read()}")


@contextlib.contextmanager
def running_server(mail_port):
    """Gives the admin, signed in."""
    settings = {
        "ADMIN_EMAIL": "admin@example.com",
        "ADMIN_PASSWORD": PASSWORD,
        "SMTP": f"127.0.0.1:{mail_port}",
        "MAIL_FROM": "app@example.com",
        "SITE_URL": URL,
    }
    with open("server.log", "a") as log:
        server = subprocess.Popen([os.environ["PROGRAM"]], env=os.environ | settings, stdout=log, stderr=log)
    try:
        yield signed_in_admin()
    finally:
        server.kill()
        server.wait()


def signed_in_admin():
    admin = Person()
    for _ in range(300):
        with contextlib.suppress(urllib.error.URLError):
            admin.call("account/sign_in", email="admin@example.com", password=PASSWORD)
            return admin
        time.sleep(0.1)
    raise SystemExit("the server didn't start")


def new_player(number, battle):
    player = Person()
    details = {"name": f"Player {number}", "email": f"p{number}@example.com", "password": PASSWORD}
    player.call("account/join", **details)
    player.call("account/join", **details, code=inbox.get(timeout=60).split()[0].decode())
    player.team = "red" if number % 2 else "blue"
    player.call("teams/join", battle_id=battle, team=player.team)
    sheet = {"name": f"Character {number}", "hook": "A knight", "looks": "🐸" * 2_000}
    player.character = player.call("characters/add", battle_id=battle, sheet=sheet)
    return player


def log_drawing(number, players):
    artist, owner = random.sample(players, 2)
    kind = random.choice(list(VALUES))
    link = f"https://gallery.example/{number}"
    drawing_id = artist.call("drawings/log", character_id=owner.character, kind=kind, link=link, caption="")
    decision = random.choice(["acknowledge", "acknowledge", "dispute", "withdraw"])
    return {"id": drawing_id, "artist": artist, "owner": owner, "kind": kind, "decision": decision}


def settle(drawing):
    decider = drawing["artist" if drawing["decision"] == "withdraw" else "owner"]
    seen = {"id": drawing["id"], "kind": drawing["kind"], "status": "pending"}
    decider.call("decisions/decide", seen=seen, decision=drawing["decision"], note="Because.")


def expected_score(drawings):
    score, received = {"red": 0, "blue": 0}, {}
    for drawing in drawings:
        artist, owner = drawing["artist"], drawing["owner"]
        if drawing["decision"] == "acknowledge" and artist.team != owner.team:
            earlier = received.get(owner, 0)
            score[artist.team] += VALUES[drawing["kind"]][earlier] if earlier < 5 else 1
            received[owner] = earlier + 1
    return score


def play(host):
    closes_at = (datetime.now(timezone.utc) + timedelta(days=1)).isoformat(timespec="seconds")
    setup = {"title": "Big", "theme": "", "red_name": "A", "blue_name": "B", "closes_at": closes_at}
    battle = host.call("hosting/open", setup=setup)
    players = [new_player(number, battle) for number in range(PLAYERS)]
    drawings = [log_drawing(number, players) for number in range(DRAWINGS)]
    with ThreadPoolExecutor(4) as callers:
        list(callers.map(settle, random.sample(drawings, len(drawings))))
    return battle, expected_score(drawings)


def timed(person, export, **arguments):
    started = time.monotonic()
    result = person.call(export, **arguments)
    print(f"{export} took {(time.monotonic() - started) * 1000:.0f} ms")
    return result


def main():
    random.seed(1)
    relay = socketserver.ThreadingTCPServer(("127.0.0.1", 0), MailRelay)
    threading.Thread(target=relay.serve_forever, daemon=True).start()
    with running_server(relay.server_address[1]) as host:
        battle, expected = play(host)
    with running_server(relay.server_address[1]) as host:
        summary = timed(host, "battles/one", id=battle)
        for export in ["scoreboard/of_battle", "gallery/in_battle", "desks/host_desk"]:
            timed(host, export, battle_id=battle)
    score = {team: summary[team]["points"] for team in expected}
    assert score == expected, f"the server says {score}, and the model says {expected}"


main()
