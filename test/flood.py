#!/usr/bin/env python3
# Floods a room of the built server in several ways, while ann reads 125 KB a second.
import os
import re
import socket
import subprocess
import threading
import time
from contextlib import contextmanager

READ_SPEED = 125_000
FLOOD_SECONDS = 5


@contextmanager
def server():
    command = [os.environ["PROGRAM"], "--listen", "127.0.0.1:0", "--seed", "4"]
    process = subprocess.Popen(command, stdout=subprocess.PIPE)
    try:
        yield "127.0.0.1", int(process.stdout.readline().split(b":")[-1])
    finally:
        process.kill()
        process.wait()


class Client:
    def __init__(self, address):
        self.socket = socket.create_connection(address, timeout=60)
        self.lines = self.socket.makefile()

    def send(self, lines):
        self.socket.sendall(f"{lines}\n".encode())

    # Returns the next line that matches the pattern.
    def await_line(self, pattern):
        while True:
            line = self.lines.readline()
            assert line and "too far behind" not in line, f"dropped while awaiting {pattern}"
            if re.search(pattern, line):
                return line

    def ask(self, lines, pattern):
        self.send(lines)
        return self.await_line(pattern)

    # Returns the seat's code.
    def join(self, name):
        return self.ask(f"join {name}", "Your seat code").split()[4].rstrip(".")

    def quit(self):
        self.ask("quit", "Bye")
        assert self.lines.read() == ""
        self.lines.close()
        self.socket.close()


# Has ann read at her speed while `flood` is repeated, and then until `command` gets `answer`.
def endure(ann, flood, command, answer):
    heard = []

    def read():
        began, size = time.monotonic(), 0
        for line in ann.lines:
            heard.append(line)
            size += len(line)
            time.sleep(max(began + size / READ_SPEED - time.monotonic(), 0))
            if line.startswith(answer):
                return

    reader = threading.Thread(target=read, daemon=True)
    reader.start()
    until = time.monotonic() + FLOOD_SECONDS
    while time.monotonic() < until:
        flood()

    ann.send(command)
    reader.join(10)
    assert heard[-1].startswith(answer), f"ann's `{command}` wasn't answered"


def between_games(address, flood):
    ann = Client(address)
    ann.join("ann")
    endure(ann, flood, "look", "Here: ")
    refusal = "No: that name is taken. If the seat is yours, type `join NAME ROOM CODE`.\n"
    assert Client(address).ask("join ann", "^No|joins") == refusal


def flood_with_bots(address):
    eve = Client(address)
    eve.join("eve")

    def flood():
        eve.send("\n".join(["bot rex", "dismiss rex"] * 100))
        for _ in range(100):
            eve.await_line("rex leaves")

    between_games(address, flood)


def flood_with_talk(address):
    def flood():
        eve = Client(address)
        eve.send("\n".join(["join eve"] + ["say " + "x" * 250] * 5))
        eve.quit()

    between_games(address, flood)


def flood_with_returns(address):
    eve, ann = Client(address), Client(address)
    code = eve.join("eve")
    ann.join("ann")
    eve.ask("start", "waiting for ann")

    def flood():
        nonlocal eve
        eve.quit()
        eve = Client(address)
        assert eve.ask(f"join eve garage {code}", "^No|eve") == "eve is back.\n"

    endure(ann, flood, "pass", "ann passes.")


for case in [flood_with_bots, flood_with_talk, flood_with_returns]:
    with server() as address:
        case(address)
