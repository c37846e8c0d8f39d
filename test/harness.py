# What the scripts in this folder share: the board's pegs, the built server and a client of it.
import os
import re
import socket
import subprocess
from contextlib import contextmanager


def distance(a, b):
    return abs(ord(a[0]) - ord(b[0])) + abs(int(a[1]) - int(b[1]))


# The board's pegs, starting from the hamster's.
PEGS = sorted((c + r for c in "abcdefg" for r in "1234567"), key=lambda peg: distance(peg, "d4"))


class Server:
    def __init__(self, process):
        self.process = process
        line = process.stdout.readline()
        assert line.startswith(b"listening on"), line
        self.address = "127.0.0.1", int(line.split(b":")[-1])


# With port 0, the server chooses a free one.
@contextmanager
def serve(seed, port=0):
    command = [os.environ["PROGRAM"], "--listen", f"127.0.0.1:{port}", "--seed", str(seed)]
    process = subprocess.Popen(command, stdout=subprocess.PIPE)
    try:
        server = Server(process)
        assert port in (0, server.address[1])
        yield server
    finally:
        process.kill()
        process.wait()


class Client:
    def __init__(self, server):
        self.socket = socket.create_connection(server.address, timeout=60)
        self.lines = self.socket.makefile()

    def send(self, lines):
        self.socket.sendall(f"{lines}\n".encode())

    # Returns all that arrives, up to and including the first line that matches the pattern `last`.
    # An earlier line mustn't be a refusal, unless `allows_refusals` is set.
    def hear(self, last, allows_refusals=False):
        text = ""
        while True:
            line = self.lines.readline()
            assert line and "too far behind" not in line, f"dropped while awaiting {last}"
            text += line
            if re.search(last, line):
                return text
            assert allows_refusals or not line.startswith("No:"), line

    def ask(self, lines, last, allows_refusals=False):
        self.send(lines)
        return self.hear(last, allows_refusals)

    # Takes a new seat, and returns its code.
    def join(self, name, room="garage"):
        reply = self.ask(f"join {name} {room}", "Your seat code")
        assert f"{name} joins {room}." in reply
        return re.search(r"Your seat code is ([a-z0-9]{8})\.", reply)[1]

    def quit(self):
        self.ask("quit", "Bye")
        assert self.lines.read() == ""
        self.lines.close()
        self.socket.close()
