"""What the scripts share: the built server, a mail relay for it, and people who call it."""
import contextlib
import email
import json
import os
import queue
import socketserver
import subprocess
import threading
import time
import urllib.error
import urllib.request
from datetime import datetime, timedelta, timezone
from email.utils import parseaddr
from types import SimpleNamespace

URL, PASSWORD = os.environ["URL"].rstrip("/"), "a-long-password"
inbox = queue.Queue()


def parse_email(data):
    message = email.message_from_bytes(data)
    to, text = parseaddr(message["To"])[1], message.get_payload(decode=True).decode()
    return SimpleNamespace(to=to, subject=message["Subject"], text=text)


class MailRelay(socketserver.StreamRequestHandler):
    def handle(self):
        with contextlib.suppress(ConnectionError):
            self.wfile.write(b"220 ready\r\n")
            for command in self.rfile:
                if command.startswith(b"DATA"):
                    self.wfile.write(b"354 go on\r\n")
                    self.read_message()
                self.wfile.write(b"250 ok\r\n")

    def read_message(self):
        message = b""
        for line in self.rfile:
            if line == b".\r\n":
                return inbox.put(parse_email(message))
            message += line


relay = socketserver.ThreadingTCPServer(("127.0.0.1", 0), MailRelay)
threading.Thread(target=relay.serve_forever, daemon=True).start()


class Refused(Exception):
    def __init__(self, export, reply):
        super().__init__(f"{export} was refused with {reply.code}: {reply.read()}")
        self.status = reply.code


class Person:
    def __init__(self):
        self.browser = urllib.request.build_opener(
            urllib.request.ProxyHandler({}), urllib.request.HTTPCookieProcessor()
        )

    def call(self, export, **arguments):
        headers = {"content-type": "application/json", "origin": URL}
        request = urllib.request.Request(f"{URL}/_calls/{export}", json.dumps(arguments).encode(), headers)
        try:
            return json.loads(self.browser.open(request, timeout=60).read() or "null")
        except urllib.error.HTTPError as refusal:
            raise Refused(export, refusal) from None


@contextlib.contextmanager
def running_server():
    """Gives the admin, signed in."""
    settings = {
        "ADMIN_EMAIL": "admin@example.com",
        "ADMIN_PASSWORD": PASSWORD,
        "SMTP": f"127.0.0.1:{relay.server_address[1]}",
        "MAIL_FROM": "app@example.com",
        "SITE_URL": URL,
    }
    with open("server.log", "a") as log:
        server = subprocess.Popen([os.environ["PROGRAM"]], env=os.environ | settings, stdout=log, stderr=log)
    try:
        yield signed_in_admin()
    finally:
        server.kill()
        server.wait()


def signed_in_admin():
    admin = Person()
    for _ in range(300):
        with contextlib.suppress(urllib.error.URLError):
            admin.call("account/sign_in", email="admin@example.com", password=PASSWORD)
            return admin
        time.sleep(0.1)
    raise SystemExit("the server didn't start")


def signed_in(name):
    person = Person()
    person.call("account/sign_in", email=f"{name}@example.com", password=PASSWORD)
    return person


def open_battle(host):
    closes_at = (datetime.now(timezone.utc) + timedelta(days=7)).isoformat(timespec="seconds")
    setup = {"title": "Big", "theme": "", "red_name": "A", "blue_name": "B", "closes_at": closes_at}
    return host.call("hosting/open", setup=setup)


def new_player(number, battle):
    """Gives someone who has a character. Odd numbers are red, and every text is at its longest."""
    player = Person()
    player.name = f"Player {number} ".ljust(100, "🐸")
    details = {"name": player.name, "email": f"p{number}@example.com", "password": PASSWORD}
    player.call("account/join", **details)
    player.call("account/join", **details, code=inbox.get(timeout=60).text.split()[0])
    player.team = "red" if number % 2 else "blue"
    enter(player, battle)
    return player


def enter(player, battle):
    player.call("teams/join", battle_id=battle, team=player.team)
    lengths = {"name": 60, "hook": 120, "looks": 2_000, "personality": 1_000, "please_avoid": 1_000}
    sheet = {part: "🐸" * length for part, length in lengths.items()} | {"palette": ["#4a7c3a"] * 5}
    player.character = player.call("characters/add", battle_id=battle, sheet=sheet)


def log_longest(artist, owner, number):
    link = f"https://gallery.example/{number}/".ljust(500, "x")
    return artist.call("drawings/log", character_id=owner.character, kind="sketch", link=link, caption="🐸" * 200)


def timed(person, export, **arguments):
    started = time.monotonic()
    result = person.call(export, **arguments)
    print(f"{export} took {(time.monotonic() - started) * 1000:.0f} ms")
    return result


def open_every_screen(battle, host, owner, drawing):
    """Makes each call of a battle's screens, as the host and as the drawing's owner. Returns a
    list of replies for each export. A new query of a battle belongs here."""
    piece = owner.call("gallery/one", battle_id=battle, id=drawing)["piece"]
    both, in_battle = [host, owner], {"battle_id": battle}
    calls = [
        (both, "battles/lobby", {}),
        (both, "battles/one", {"id": battle}),
        (both, "scoreboard/of_battle", in_battle),
        (both, "characters/in_play", in_battle),
        (both, "characters/one", in_battle | {"id": piece["character_id"]}),
        (both, "gallery/in_battle", in_battle),
        (both, "gallery/of_character", {"character_id": piece["character_id"]}),
        (both, "gallery/one", in_battle | {"id": drawing}),
        (both, "talk/about", {"drawing_id": drawing}),
        (both, "profiles/of_player", in_battle | {"id": piece["artist_id"]}),
        (both, "reservations/standing", in_battle),
        ([owner], "reservations/own", in_battle),
        ([owner], "characters/favorites", in_battle),
        ([owner], "desks/studio", in_battle),
        ([host], "desks/host_desk", in_battle),
        ([host], "hosting/successors", {"id": battle}),
    ]
    return {export: [timed(it, export, **arguments) for it in people] for people, export, arguments in calls}
