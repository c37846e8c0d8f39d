#!/usr/bin/env python3
# Measures the bots on the built server: their scores on seeds 1 to 100, how long they think, and
# how long nonstop hints keep another room waiting. README.md quotes what this prints.
import re
import threading
import time
from concurrent.futures import ThreadPoolExecutor
from fractions import Fraction

from harness import PEGS, Client, serve

PROMPT = "your turn|Type `start` for"


# Seats a person, and then a bot of each level. Returns the person's client.
def sit_down(server, room, levels, name="ann"):
    client = Client(server)
    client.join(name, room)
    for i, level in enumerate(levels):
        client.ask(f"bot {level}{i} {level}", "joins")
    return client


# Returns the reply, and the seconds that it took.
def timed_ask(client, command, last):
    began = time.monotonic()
    return client.ask(command, last), time.monotonic() - began


# Returns each bot's score, when ann only passes.
def scores(server, levels):
    ann = sit_down(server, "".join(levels), levels)
    heard = ann.ask("start", PROMPT)
    while "Game over." not in heard:
        heard += ann.ask("pass", PROMPT)

    assert "waiting for" not in heard
    assert "hard" in levels or "JAM!" not in heard
    assert len(re.findall(r"^\w+\d picks", heard, re.M)) == heard.count("Tray:") * len(levels)
    entries = re.search(r"Scores: (.*)\.", heard)[1].split(", ")[1:]
    return {level: sum(map(Fraction, entry.split()[1:])) for level, entry in zip(levels, entries)}


def measure(seed):
    with serve(seed) as server:
        tables = [["easy"], ["hard"], ["easy", "hard"], ["hard", "easy"]]
        return [scores(server, levels) for levels in tables]


def check_scores():
    with ThreadPoolExecutor(4) as pool:
        results = list(pool.map(measure, range(1, 101)))

    easy = sum(games[0]["easy"] for games in results) / 100
    hard = sum(games[1]["hard"] for games in results) / 100
    wins = sum(game["hard"] > game["easy"] for games in results for game in games[2:])
    print(f"easy averages {float(easy):.1f}, hard {float(hard):.1f}, and hard wins {wins} of 200")
    assert easy >= 80 and hard >= 110 and wins >= 140


# Ann follows her hints against three hard bots. Returns the time that each hint took, and each
# bot's move, on average over those in one reply.
def thinking_times(server, room):
    ann = sit_down(server, room, ["hard"] * 3)
    command, times = "start", []
    while True:
        reply, seconds = timed_ask(ann, command, PROMPT)
        times.append(seconds / max(len(re.findall(r"^hard\d \w+", reply, re.M)), 1))
        if "Game over." in reply:
            return times
        hint, seconds = timed_ask(ann, "hint", "Hint")
        times.append(seconds)
        command = hint.split("`")[1]


# Four people fill the board with gears around the hamster, and bob keeps a belt, so that his hint
# on the game's last turn has hundreds of loops to try. Returns the time that it took.
def crowded_hint_time(server, room):
    players = {name: sit_down(server, room, [], name) for name in ["ann", "bob", "cy", "di"]}
    free, hands = iter(PEGS[1:]), {name: [] for name in players}
    command, mover = "start", "ann"
    while True:
        players[mover].send(command)
        prompts = {name: each.hear("your turn|waiting for") for name, each in players.items()}
        mover = next(name for name in players if "your turn" in prompts[name])
        hand, prompt = hands[mover], prompts[mover]
        if "Round 3/3, build 4/4" in prompt and mover == "bob":
            assert "belt" in hand
            return timed_ask(players[mover], "hint", "Hint")[1]
        if tray := re.search(r"Tray: (.*?)\.", prompt):
            wants_belt = mover == "bob" and "belt" not in hand
            hand.append(max(tray[1].split(), key=lambda part: (part == "belt") == wants_belt))
            command = f"pick {hand[-1]}"
        elif gears := [part for part in hand if part != "belt"]:
            hand.remove(gears[0])
            command = f"gear {gears[0]} {next(free)}"
        else:
            command = "pass"


def check_speed():
    slowest = 0
    for seed in range(1, 4):
        with serve(seed) as server:
            # It's the same game twice, so the quicker of two times leaves out the machine's pauses.
            first, second = thinking_times(server, "first"), thinking_times(server, "second")
            crowded = min(crowded_hint_time(server, room) for room in ["third", "fourth"])
            slowest = max(slowest, crowded, *map(min, first, second))

    print(f"the slowest move or hint took {slowest * 1000:.0f} ms")
    assert slowest <= 0.2


def check_flood():
    is_done = threading.Event()

    def flood(ann):
        while not is_done.is_set():
            ann.socket.sendall(b"hint\n" * 500)
            for _ in range(500):
                assert ann.lines.readline().startswith("Hint: ")

    with serve(seed=4) as server, ThreadPoolExecutor(10) as pool:
        bystander = sit_down(server, "quiet", [])
        flooders = [sit_down(server, f"room{i}", ["hard"] * 3) for i in range(10)]
        for ann in flooders:
            ann.ask("start", PROMPT)

        floods = [pool.submit(flood, ann) for ann in flooders]
        try:
            longest = max(timed_ask(bystander, "look", "Here:")[1] for _ in range(200))
        finally:
            is_done.set()
        for each in floods:
            each.result()

    print(f"nonstop hints in ten rooms kept another waiting {longest * 1000:.0f} ms at most")
    assert longest < 1


check_scores()
check_speed()
check_flood()
