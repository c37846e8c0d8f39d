#!/usr/bin/env python3
# Floods a room of the built server in several ways, while ann reads 125 KB a second.
import threading
import time

from harness import Client, serve

READ_SPEED = 125_000
FLOOD_SECONDS = 5


# Has ann read at her speed while `flood` is repeated, and then until `command` gets `answer`.
def endure(ann, flood, command, answer):
    heard = []

    def read():
        began, size = time.monotonic(), 0
        for line in ann.lines:
            heard.append(line)
            size += len(line)
            time.sleep(max(began + size / READ_SPEED - time.monotonic(), 0))
            if line.startswith(answer):
                return

    reader = threading.Thread(target=read, daemon=True)
    reader.start()
    until = time.monotonic() + FLOOD_SECONDS
    while time.monotonic() < until:
        flood()

    ann.send(command)
    reader.join(10)
    assert heard[-1].startswith(answer), f"ann's `{command}` wasn't answered"


def between_games(server, flood):
    ann = Client(server)
    ann.join("ann")
    endure(ann, flood, "look", "Here: ")
    refusal = "No: that name is taken. If the seat is yours, type `join NAME ROOM CODE`.\n"
    assert Client(server).ask("join ann", "^No|joins").endswith(f"\n{refusal}")


def flood_with_bots(server):
    eve = Client(server)
    eve.join("eve")

    def flood():
        eve.send("\n".join(["bot rex", "dismiss rex"] * 100))
        for _ in range(100):
            eve.hear("rex leaves")

    between_games(server, flood)


def flood_with_talk(server):
    def flood():
        eve = Client(server)
        eve.send("\n".join(["join eve"] + ["say " + "x" * 250] * 5))
        eve.quit()

    between_games(server, flood)


def flood_with_returns(server):
    eve, ann = Client(server), Client(server)
    code = eve.join("eve")
    ann.join("ann")
    eve.ask("start", "waiting for ann")

    def flood():
        nonlocal eve
        eve.quit()
        eve = Client(server)
        assert eve.ask(f"join eve garage {code}", "^No|eve").endswith("\neve is back.\n")

    endure(ann, flood, "pass", "ann passes.")


for case in [flood_with_bots, flood_with_talk, flood_with_returns]:
    with serve(seed=4) as server:
        case(server)
