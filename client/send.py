#!/usr/bin/env python3
"""Uploads two FASTQ files, plain or gzipped, as one run, and resumes after each interruption."""
import argparse
import os
import socket
import struct
import sys
import threading
import time
import zlib
from concurrent.futures import ThreadPoolExecutor

CHUNK_SIZE = 1 << 20
SMALL_CHUNK_SIZE = 1 << 14
MAX_TRIES = 10  # in a row, without getting any further
MAX_SILENCE = 90  # seconds, which is longer than the server takes to say ERR alone
WORTH_RETRYING = {"ERR checksum", "ERR alone", "ERR busy", "ERR down"}
APART_ADVICE = (
    "The files never got back in step. Check that they belong together, and send them again with"
    " --start-over, and a larger --look-ahead if one has long gaps."
)
printing = threading.Lock()


class Refused(Exception):
    """Trying again wouldn't help."""


class Connection:
    def __init__(self, address):
        host, _, port = address.rpartition(":")
        self.socket = socket.create_connection((host.strip("[]"), int(port)), MAX_SILENCE)
        self.socket.setsockopt(socket.SOL_SOCKET, socket.SO_KEEPALIVE, 1)
        self.socket.setsockopt(socket.IPPROTO_TCP, socket.TCP_NODELAY, 1)
        self.replies = self.socket.makefile()

    def __enter__(self):
        return self

    def __exit__(self, _, error, __):
        if isinstance(error, socket.timeout):  # What's unsent mustn't arrive during the next try.
            self.socket.setsockopt(socket.SOL_SOCKET, socket.SO_LINGER, struct.pack("ii", 1, 0))
        self.replies.close()
        self.socket.close()

    def ask(self, line, body=b""):
        """Returns the words after OK."""
        unsent = memoryview(line.encode() + b"\n" + body)
        while unsent:  # With sendall, the timeout would be for all of it.
            unsent = unsent[self.socket.send(unsent) :]
        reply = self.replies.readline()
        if not reply.endswith("\n"):
            raise ConnectionError("the server closed the connection")
        if reply.strip() in WORTH_RETRYING:
            raise ConnectionError(reply.strip())
        if not reply.startswith("OK"):
            raise Refused(reply.strip())
        return reply.split()[1:]


class Sender:
    def __init__(self, file):
        self.file = file
        self.furthest = 0
        self.chunk_size = CHUNK_SIZE
        # The checksum up to each multiple of CHUNK_SIZE, so that a retry needn't read it all again.
        self.marks = [0]

    def checksum_up_to(self, offset):
        """Leaves the file at that offset."""
        while len(self.marks) <= offset // CHUNK_SIZE:
            self.file.seek((len(self.marks) - 1) * CHUNK_SIZE)
            self.marks.append(zlib.crc32(self.file.read(CHUNK_SIZE), self.marks[-1]))
        self.file.seek(offset - offset % CHUNK_SIZE)
        return zlib.crc32(self.file.read(offset % CHUNK_SIZE), self.marks[offset // CHUNK_SIZE])

    def send_rest(self, server, run, number):
        offset_word, checksum_word = server.ask(f"SEND {run} {number}")
        offset = int(offset_word)
        checksum = self.checksum_up_to(offset)
        if checksum != int(checksum_word, 16):
            raise Refused("this run began with another file")
        while chunk := self.file.read(self.chunk_size):
            began = time.monotonic()
            server.ask(f"CHUNK {offset} {len(chunk)} {zlib.crc32(chunk):08x}", chunk)
            offset, checksum = offset + len(chunk), zlib.crc32(chunk, checksum)
            self.furthest = max(self.furthest, offset)
            if time.monotonic() - began < MAX_SILENCE / 4:
                self.chunk_size = min(2 * self.chunk_size, CHUNK_SIZE)
        server.ask(f"END {offset} {checksum:08x}")


def wait_or_give_up(subject, error, next_try):
    with printing:
        print(f"{subject}: {error}", file=sys.stderr, flush=True)
        if str(error) == "ERR apart":
            print(APART_ADVICE, file=sys.stderr, flush=True)
        if isinstance(error, Refused) or next_try > MAX_TRIES:
            os._exit(1)  # The other file's thread would wait for this one in vain.
    time.sleep(0.1 * 2 ** (next_try - 1))


def drop(options):
    """Returns once the server has no run of that name."""
    tries, may_be_dropping = 1, False
    while True:
        try:
            with Connection(options.address) as server:
                server.ask(f"DROP {options.run}")
                return
        except (Refused, OSError) as error:
            if str(error) == "ERR unknown":
                return
            may_be_dropping = may_be_dropping or isinstance(error, socket.timeout)
            tries += 1
            if may_be_dropping and str(error) == "ERR busy":
                tries = min(tries, MAX_TRIES)
            wait_or_give_up(options.run, error, tries)


def upload(options, number, file):
    """Returns the run's status once it's published."""
    sender = Sender(file)
    settings = f"{options.shards} {options.look_ahead}" + (" gzip" if options.gzip else "")
    tries = 1  # Counts the try that's about to be made, and those since the last that got further.
    while True:
        before, is_server_up = sender.furthest, False
        try:
            with Connection(options.address) as server:
                server.ask(f"CREATE {options.run} {settings}")
                is_server_up = True
                sender.send_rest(server, options.run, number)
                return server.ask(f"STATUS {options.run}")
        except (Refused, OSError) as error:
            # Silence may only mean that the link is slow, or that the server is making us wait.
            may_be_slow = is_server_up and isinstance(error, socket.timeout)
            if may_be_slow:
                sender.chunk_size = SMALL_CHUNK_SIZE
            if sender.furthest > before:
                tries = 1
            elif not may_be_slow:
                tries += 1
            wait_or_give_up(file.name, error, tries)


def main():
    parser = argparse.ArgumentParser(description=__doc__)
    parser.add_argument("address", metavar="HOST:PORT")
    parser.add_argument("run")
    parser.add_argument("files", nargs=2, type=argparse.FileType("rb"), metavar="FILE")
    parser.add_argument("--shards", type=int, default=8)
    parser.add_argument("--look-ahead", type=int, default=1000)
    parser.add_argument("--gzip", action="store_true", help="publish gzipped shards")
    parser.add_argument(
        "--start-over", action="store_true", help="first drop any unpublished run of this name"
    )
    options = parser.parse_args()
    for file in options.files:
        if not file.seekable():
            parser.error(f"{file.name} is a pipe or a terminal, so it couldn't be resumed")
    if options.start_over:
        drop(options)
    with ThreadPoolExecutor(2) as pool:
        status, _ = pool.map(upload, [options] * 2, [1, 2], options.files)
    print("published {} pairs, and {} + {} unpaired reads".format(*status[3:]))


if __name__ == "__main__":
    main()
