#!/usr/bin/env python3
# Measures the bots on the built server: their scores on seeds 1 to 100, how long they think, and
# how long nonstop hints keep another room waiting. README.md quotes what this prints.
import os
import re
import socket
import subprocess
import threading
import time
from concurrent.futures import ThreadPoolExecutor
from contextlib import contextmanager
from fractions import Fraction


@contextmanager
def server(seed):
    command = [os.environ["PROGRAM"], "--listen", "127.0.0.1:0", "--seed", str(seed)]
    process = subprocess.Popen(command, stdout=subprocess.PIPE)
    try:
        yield "127.0.0.1", int(process.stdout.readline().split(b":")[-1])
    finally:
        process.kill()
        process.wait()


class Ann:
    def __init__(self, address, room, levels):
        self.socket = socket.create_connection(address, timeout=60)
        self.lines = self.socket.makefile()
        self.ask(f"join ann {room}", "Your seat code")
        for i, level in enumerate(levels):
            self.ask(f"bot {level}{i} {level}", "joins")

    # Returns the reply up to the line that matches `last`, and the seconds that it took.
    def ask(self, command, last="your turn|Type `start` for"):
        began, text = time.monotonic(), ""
        self.socket.sendall(f"{command}\n".encode())
        while True:
            line = self.lines.readline()
            assert line and not line.startswith("No:"), (command, line)
            text += line
            if re.search(last, line):
                return text, time.monotonic() - began


# Returns each bot's score, when ann only passes.
def scores(address, levels):
    ann = Ann(address, "".join(levels), levels)
    heard, _ = ann.ask("start")
    while "Game over." not in heard:
        heard += ann.ask("pass")[0]

    assert "waiting for" not in heard
    assert "hard" in levels or "JAM!" not in heard
    assert len(re.findall(r"^\w+\d picks", heard, re.M)) == heard.count("Tray:") * len(levels)
    entries = re.search(r"Scores: (.*)\.", heard)[1].split(", ")[1:]
    return {level: sum(map(Fraction, entry.split()[1:])) for level, entry in zip(levels, entries)}


def measure(seed):
    with server(seed) as address:
        tables = [["easy"], ["hard"], ["easy", "hard"], ["hard", "easy"]]
        return [scores(address, levels) for levels in tables]


def check_scores():
    with ThreadPoolExecutor(4) as pool:
        results = list(pool.map(measure, range(1, 101)))

    easy = sum(games[0]["easy"] for games in results) / 100
    hard = sum(games[1]["hard"] for games in results) / 100
    wins = sum(game["hard"] > game["easy"] for games in results for game in games[2:])
    print(f"easy averages {float(easy):.1f}, hard {float(hard):.1f}, and hard wins {wins} of 200")
    assert easy >= 80 and hard >= 110 and wins >= 140


# Ann follows her hints against three hard bots. Returns the time that each hint took, and each
# bot's move, on average over those in one reply.
def thinking_times(address, room):
    ann = Ann(address, room, ["hard"] * 3)
    command, times = "start", []
    while True:
        reply, seconds = ann.ask(command)
        times.append(seconds / max(len(re.findall(r"^hard\d \w+", reply, re.M)), 1))
        if "Game over." in reply:
            return times
        hint, seconds = ann.ask("hint", "Hint")
        times.append(seconds)
        command = hint.split("`")[1]


def check_speed():
    slowest = 0
    for seed in range(1, 4):
        with server(seed) as address:
            # It's the same game twice, so the quicker of two times leaves out the machine's pauses.
            first, second = thinking_times(address, "first"), thinking_times(address, "second")
            slowest = max(slowest, *map(min, first, second))

    print(f"the slowest move or hint took {slowest * 1000:.0f} ms")
    assert slowest <= 0.2


def check_flood():
    is_done = threading.Event()

    def flood(ann):
        while not is_done.is_set():
            ann.socket.sendall(b"hint\n" * 500)
            for _ in range(500):
                assert ann.lines.readline().startswith("Hint: ")

    with server(4) as address, ThreadPoolExecutor(10) as pool:
        bystander = Ann(address, "quiet", [])
        flooders = [Ann(address, f"room{i}", ["hard"] * 3) for i in range(10)]
        for ann in flooders:
            ann.ask("start")

        floods = [pool.submit(flood, ann) for ann in flooders]
        try:
            longest = max(bystander.ask("look", "Here:")[1] for _ in range(200))
        finally:
            is_done.set()
        for each in floods:
            each.result()

    print(f"nonstop hints in ten rooms kept another waiting {longest * 1000:.0f} ms at most")
    assert longest < 1


check_scores()
check_speed()
check_flood()
