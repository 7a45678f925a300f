#!/usr/bin/env python3
"""Runs the client against a scripted server, to see just when it gives up."""
import socketserver
import subprocess
import threading
import zlib
from contextlib import suppress

from harness import client_command, write_files

WITHOUT_SLEEPING = """
import time
time.sleep = lambda seconds: None
"""
WITH_SHORT_TIMEOUTS = """
import socket
settimeout = socket.socket.settimeout
socket.socket.settimeout = lambda self, seconds: settimeout(self, 3)
"""
CHUNK_SIZE = 1 << 20
FILE = bytes(8 * CHUNK_SIZE)
PATHS = write_files("oak", [FILE, b""])


class Scripted(socketserver.StreamRequestHandler):
    """Each of file 1's tries takes the next letter of the script, and succeeds if there's none.

    f: one more chunk is taken before the connection is cut, so the client gets further
    r: the same, but it's a chunk that was taken before
    d: the reply is ERR down
    c: the connection is cut at once

    A DROP takes the next letter if it's a capital: B for ERR busy, S for silence, and D and C as
    above.
    """

    def handle(self):
        server, letter, chunks_left = self.server, None, len(FILE)
        for line in self.rfile:
            reply = "OK"
            match line.decode().split():
                case ["DROP", _]:
                    server.drops += 1
                    capital = server.script[server.tries : server.tries + 1]
                    if capital.isupper():
                        server.tries += 1
                        if capital == "S":
                            with suppress(ConnectionResetError):
                                self.rfile.read()
                        if capital in "SC":
                            return
                        reply = {"B": "ERR busy", "D": "ERR down"}[capital]
                case ["SEND", _, "1"]:
                    letter = server.script[server.tries : server.tries + 1]
                    server.tries += 1
                    if letter == "c":
                        return
                    offset = 0 if letter == "r" else server.taken
                    reply = f"OK {offset} {zlib.crc32(FILE[:offset]):08x}"
                    if letter == "d":
                        reply = "ERR down"
                    if letter:
                        chunks_left = 1
                case ["SEND", _, "2"]:
                    reply = "OK 0 00000000"
                case ["CHUNK", offset, size, _]:
                    self.rfile.read(int(size))
                    if chunks_left == 0:
                        return
                    chunks_left -= 1
                    server.taken = max(server.taken, int(offset) + int(size))
                case ["STATUS", _]:
                    reply = "OK published 0 0 0 0 0"
            self.wfile.write(f"{reply}\n".encode())


def outcome(script, *options, drops=0):
    """Returns the client's exit code, and how many tries it made, of which `drops` are DROPs."""
    with socketserver.ThreadingTCPServer(("127.0.0.1", 0), Scripted) as server:
        server.script, server.tries, server.taken, server.drops = script, 0, 0, 0
        threading.Thread(target=server.serve_forever, args=[0.01], daemon=True).start()
        address = f"127.0.0.1:{server.server_address[1]}"
        prelude = (WITH_SHORT_TIMEOUTS if "S" in script else "") + WITHOUT_SLEEPING
        command = client_command("oak", PATHS, *options, address=address, prelude=prelude)
        client = subprocess.run(command, capture_output=True, timeout=60)
        server.shutdown()
        assert server.drops == drops, f"the client sent {server.drops} DROPs in {script}"
        return client.returncode, server.tries


for before in ["", "f", "d" * 9 + "f", "ff" + "c" * 9 + "f" + "r" * 9 + "f"]:
    for letter in "dcr" if before else "dc":
        nine, ten = before + letter * 9, before + letter * 10
        assert outcome(nine) == (0, len(nine) + 1), f"the client didn't outlast {nine}"
        assert outcome(ten) == (1, len(ten)), f"the client didn't give up at the end of {ten}"

for capital in "BDC":
    assert outcome(capital * 9 + "dfc", "--start-over", drops=10) == (0, 13)
    assert outcome(capital * 10, "--start-over", drops=10) == (1, 10)

# A DROP that's slow to get its reply makes the next ones get ERR busy.
assert outcome("S" + "B" * 20, "--start-over", drops=22) == (0, 22)
assert outcome("S" + "D" * 9, "--start-over", drops=10) == (1, 10)
