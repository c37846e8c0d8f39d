#!/usr/bin/env python3
# Runs the built server on real sockets: 50 rooms of four play at once, each using every part that
# it drafts, and partway taking a seat back, sending a huge line and talking, while one client
# floods the server and never reads.
import os
import re
import socket
import subprocess
from concurrent.futures import ThreadPoolExecutor

ADDRESS = ("127.0.0.1", int(os.environ["PORT"]))
NAMES = ["ann", "bob", "cy", "di"]


def distance(a, b):
    return abs(ord(a[0]) - ord(b[0])) + abs(int(a[1]) - int(b[1]))


PEGS = sorted((c + r for c in "abcdefg" for r in "1234567"), key=lambda peg: distance(peg, "d4"))


class Player:
    def __init__(self, name, room):
        self.name = name
        self.join = f"join {name} {room}"
        self.heard = ""
        self.connect()
        reply = self.ask(self.join)
        assert f"{name} joins {room}." in reply
        self.code = re.search(r"Your seat code is ([a-z0-9]{8})\.", reply)[1]

    def connect(self):
        self.socket = socket.create_connection(ADDRESS, timeout=60)
        self.lines = self.socket.makefile()

    # Moves to a new connection, after a wrong code that fills the longest line.
    def take_seat_back(self):
        old_lines = self.lines
        self.connect()
        assert "No: that name is taken." in self.ask(f"{self.join} {self.code}".ljust(256, "x"))
        assert self.ask(f"{self.join} {self.code}").startswith(f"{self.name} is back.")
        assert old_lines.read().endswith("Your seat was taken back from another connection.\n")

    # Returns all that arrives up to the end of the reply, which a second, bad command marks.
    def ask(self, command):
        self.socket.sendall(f"{command}\nmark\n".encode())
        text = ""
        while not (line := self.lines.readline()).startswith("No: that isn't a command."):
            assert line, "the server hung up"
            text += line
        self.heard += text
        return text

    def moves(self, picture):
        if tray := re.search(r"Tray: (\w+)", picture):
            return [f"pick {tray[1]}"]
        hand = re.search(rf"{self.name}: score .*, hand (\w+)", picture)[1]
        axles = re.findall(r"^  ([a-g]\d) ", picture, re.M)
        if hand == "empty":
            return [f"hang {car} {peg}" for car in ("van", "kart") for peg in axles]
        if hand == "belt":
            return [f"belt {a} {b}" for a in axles for b in axles if 2 <= distance(a, b) <= 3]
        return [f"gear {hand} {peg} {level}" for peg in PEGS for level in ("low", "high")]


def play(room):
    players = {name: Player(name, room) for name in NAMES}
    host = players["ann"]
    host.ask("start")
    message = f"Hello  {room}".ljust(256 - len("say "), "~")  # This fills the longest line.
    told = f"ann says: {message}\n" * 5
    for turn in range(84):
        if turn == 40:
            players["bob"].take_seat_back()
        if turn == 50:
            reply = host.ask("x" * 1_000_000)
            assert reply.endswith("No: that line is too long.\n") and reply.count("No:") == 1
        if turn == 60:
            reply = host.ask("\n".join([f"say {message}"] * 6))
            assert reply.endswith(f"{told}No: you're talking too fast.\n"), reply
        picture = host.ask("look")
        player = players[re.search(r"(\w+) to move", picture)[1]]
        assert any("No:" not in player.ask(move) for move in player.moves(picture) + ["pass"])

    for player in players.values():
        player.ask("look")
        assert told in player.heard and player.heard.count(" says: ") == 5
    results = {re.search(r"Game over.*", player.heard)[0] for player in players.values()}
    assert len(results) == 1, results
    return host.heard.replace(told, "")


def flood():
    flooder = socket.create_connection(ADDRESS, timeout=1)
    try:
        flooder.sendall(b"rules\n" * 100_000)
    except TimeoutError:
        pass  # The server has stopped reading, as it should.
    return flooder


command = [os.environ["PROGRAM"], "--listen", "%s:%d" % ADDRESS, "--seed", "4"]
server = subprocess.Popen(command, stdout=subprocess.PIPE)
try:
    assert server.stdout.readline().startswith(b"listening on")
    with flood(), ThreadPoolExecutor(50) as pool:
        games = list(pool.map(play, [f"room{i}" for i in range(50)]))

    # The same seed and the same moves make the same game, so no room has leaked into another.
    assert len({game[game.index("The hamster is off"):] for game in games}) == 1
    for news in ("JAM!", "is stripped", "rose to", "stalled"):
        assert news in games[0], news

    server.terminate()
    assert server.wait(20) == 0
finally:
    server.kill()
