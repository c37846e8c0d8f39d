#!/usr/bin/env python3
# Runs the built server on real sockets: 50 rooms of four play at once, each using every part that
# it drafts, and partway taking a seat back, sending a huge line and talking, while one client
# floods the server and never reads.
import os
import re
from concurrent.futures import ThreadPoolExecutor

from harness import PEGS, Client, distance, serve

NAMES = ["ann", "bob", "cy", "di"]
MARK = "No: that isn't a command."


class Player:
    def __init__(self, server, name, room):
        self.name = name
        self.client = Client(server)
        self.rejoin = f"join {name} {room} {self.client.join(name, room)}"
        self.heard = ""

    # Moves to a new connection, after a wrong code that fills the longest line.
    def take_seat_back(self, server):
        old_client, self.client = self.client, Client(server)
        assert "No: that name is taken." in self.ask(self.rejoin.ljust(256, "x"))
        assert self.ask(self.rejoin).startswith(f"{self.name} is back.")
        last_words = old_client.lines.read()
        assert last_words.endswith("Your seat was taken back from another connection.\n")

    # Returns all that arrives up to the end of the reply, which a second, bad command marks.
    def ask(self, command):
        marked = self.client.ask(f"{command}\nmark", f"^{MARK}", allows_refusals=True)
        text = marked[: marked.rindex(MARK)]
        self.heard += text
        return text

    def moves(self, picture):
        if tray := re.search(r"Tray: (\w+)", picture):
            return [f"pick {tray[1]}"]
        hand = re.search(rf"{self.name}: score .*, hand (\w+)", picture)[1]
        axles = re.findall(r"^  ([a-g]\d) ", picture, re.M)
        if hand == "empty":
            return [f"hang {car} {peg}" for car in ("van", "kart") for peg in axles]
        if hand == "belt":
            return [f"belt {a} {b}" for a in axles for b in axles if 2 <= distance(a, b) <= 3]
        return [f"gear {hand} {peg} {level}" for peg in PEGS for level in ("low", "high")]


def play(server, room):
    players = {name: Player(server, name, room) for name in NAMES}
    host = players["ann"]
    host.ask("start")
    message = f"Hello  {room}".ljust(256 - len("say "), "~")  # This fills the longest line.
    told = f"ann says: {message}\n" * 5
    for turn in range(84):
        if turn == 40:
            players["bob"].take_seat_back(server)
        if turn == 50:
            reply = host.ask("x" * 1_000_000)
            assert reply.endswith("No: that line is too long.\n") and reply.count("No:") == 1
        if turn == 60:
            reply = host.ask("\n".join([f"say {message}"] * 6))
            assert reply.endswith(f"{told}No: you're talking too fast.\n"), reply
        picture = host.ask("look")
        player = players[re.search(r"(\w+) to move", picture)[1]]
        assert any("No:" not in player.ask(move) for move in player.moves(picture) + ["pass"])

    for player in players.values():
        player.ask("look")
        assert told in player.heard and player.heard.count(" says: ") == 5
    results = {re.search(r"Game over.*", player.heard)[0] for player in players.values()}
    assert len(results) == 1, results
    return host.heard.replace(told, "")


def flood(server):
    flooder = Client(server).socket
    flooder.settimeout(1)
    try:
        flooder.sendall(b"rules\n" * 100_000)
    except TimeoutError:
        pass  # The server has stopped reading, as it should.
    return flooder


with serve(seed=4, port=int(os.environ["PORT"])) as server:
    with flood(server), ThreadPoolExecutor(50) as pool:
        games = list(pool.map(lambda i: play(server, f"room{i}"), range(50)))

    # The same seed and the same moves make the same game, so no room has leaked into another.
    assert len({game[game.index("The hamster is off"):] for game in games}) == 1
    for news in ("JAM!", "is stripped", "rose to", "stalled"):
        assert news in games[0], news

    server.process.terminate()
    assert server.process.wait(20) == 0
