#!/usr/bin/env python3
"""Uploads two FASTQ files, plain or gzipped, as one run, and resumes after each interruption."""
import argparse
import os
import socket
import struct
import sys
import threading
import time
import zlib
from concurrent.futures import ThreadPoolExecutor

CHUNK_SIZE = 1 << 20
SMALL_CHUNK_SIZE = 1 << 14
MAX_TRIES = 10  # in a row, without getting any further
MAX_SILENCE = 90  # seconds, which is longer than the server takes to say ERR alone
printing = threading.Lock()


class Refused(Exception):
    """Trying again wouldn't help."""


class UnknownRun(Refused):
    """The server has no run of that name."""


class Apart(Refused):
    """The reply doesn't say what to do about this, so the message does."""

    def __init__(self, reply):
        super().__init__(
            f"{reply}\nThe files never got back in step. Check that they belong together, and send"
            " them again with --start-over, and a larger --look-ahead if one has long gaps."
        )


class RefusedForNow(ConnectionError):
    """As with a broken connection, another try may work."""


class Busy(RefusedForNow):
    """The server is full, or is dropping the run."""


# Any other reply that isn't OK is a plain Refused.
REFUSALS = {
    "ERR unknown": UnknownRun,
    "ERR apart": Apart,
    "ERR checksum": RefusedForNow,
    "ERR alone": RefusedForNow,
    "ERR down": RefusedForNow,
    "ERR busy": Busy,
}


class Connection:
    def __init__(self, address):
        host, _, port = address.rpartition(":")
        self.socket = socket.create_connection((host.strip("[]"), int(port)), MAX_SILENCE)
        self.socket.setsockopt(socket.SOL_SOCKET, socket.SO_KEEPALIVE, 1)
        self.socket.setsockopt(socket.IPPROTO_TCP, socket.TCP_NODELAY, 1)
        self.replies = self.socket.makefile()

    def __enter__(self):
        return self

    def __exit__(self, _, error, __):
        if isinstance(error, socket.timeout):  # What's unsent mustn't arrive during the next try.
            self.socket.setsockopt(socket.SOL_SOCKET, socket.SO_LINGER, struct.pack("ii", 1, 0))
        self.replies.close()
        self.socket.close()

    def ask(self, line, body=b""):
        """Returns the words after OK."""
        unsent = memoryview(line.encode() + b"\n" + body)
        while unsent:  # With sendall, the timeout would be for all of it.
            unsent = unsent[self.socket.send(unsent) :]
        reply = self.replies.readline()
        if not reply.endswith("\n"):
            raise ConnectionError("the server closed the connection")
        if not reply.startswith("OK"):
            raise REFUSALS.get(reply.strip(), Refused)(reply.strip())
        return reply.split()[1:]


class Sender:
    def __init__(self, file):
        self.file = file
        self.furthest = 0
        self.chunk_size = CHUNK_SIZE
        # The checksum up to each multiple of CHUNK_SIZE, so that a retry needn't read it all again.
        self.checksums = [0]

    def checksum_up_to(self, offset):
        """Leaves the file at that offset."""
        index, rest = divmod(offset, CHUNK_SIZE)
        while len(self.checksums) <= index:
            self.file.seek((len(self.checksums) - 1) * CHUNK_SIZE)
            self.checksums.append(zlib.crc32(self.file.read(CHUNK_SIZE), self.checksums[-1]))
        self.file.seek(offset - rest)
        return zlib.crc32(self.file.read(rest), self.checksums[index])

    def send_rest(self, server, run, number):
        offset_word, checksum_word = server.ask(f"SEND {run} {number}")
        offset = int(offset_word)
        checksum = self.checksum_up_to(offset)
        if checksum != int(checksum_word, 16):
            raise Refused("this run began with another file")
        while chunk := self.file.read(self.chunk_size):
            began = time.monotonic()
            server.ask(f"CHUNK {offset} {len(chunk)} {zlib.crc32(chunk):08x}", chunk)
            offset, checksum = offset + len(chunk), zlib.crc32(chunk, checksum)
            self.furthest = max(self.furthest, offset)
            if time.monotonic() - began < MAX_SILENCE / 4:
                self.chunk_size = min(2 * self.chunk_size, CHUNK_SIZE)
        server.ask(f"END {offset} {checksum:08x}")


class Tries:
    """Counts the tries in a row that have failed. Each one doubles the pause before the next."""

    def __init__(self, subject):
        self.subject = subject
        self.failures = 0

    def is_last(self):
        return self.failures == MAX_TRIES - 1

    def start_afresh(self):
        self.failures = 0

    def pause_or_give_up(self, error, counts):
        """Call this when a try has failed. One that doesn't count only gets a pause."""
        with printing:
            print(f"{self.subject}: {error}", file=sys.stderr, flush=True)
            if isinstance(error, Refused) or (counts and self.is_last()):
                os._exit(1)  # The other file's thread would wait for this one in vain.
        if counts:
            self.failures += 1
        time.sleep(0.1 * 2**self.failures)


def drop(options):
    """Returns once the server has no run of that name."""
    tries, has_timed_out = Tries(options.run), False
    while True:
        try:
            with Connection(options.address) as server:
                server.ask(f"DROP {options.run}")
                return
        except UnknownRun:
            return
        except (Refused, OSError) as error:
            # A DROP that timed out may still be at work, and the server is busy until it's done.
            # That makes the pauses longer as usual, but it never uses up the last try.
            has_timed_out = has_timed_out or isinstance(error, socket.timeout)
            may_be_dropping = has_timed_out and isinstance(error, Busy)
            tries.pause_or_give_up(error, counts=not (may_be_dropping and tries.is_last()))


def upload(options, number, file):
    """Returns the run's status once it's published."""
    sender, tries = Sender(file), Tries(file.name)
    settings = f"{options.shards} {options.look_ahead}" + (" gzip" if options.gzip else "")
    while True:
        before, is_server_up = sender.furthest, False
        try:
            with Connection(options.address) as server:
                server.ask(f"CREATE {options.run} {settings}")
                is_server_up = True
                sender.send_rest(server, options.run, number)
                return server.ask(f"STATUS {options.run}")
        except (Refused, OSError) as error:
            # Silence may only mean that the link is slow, or that the server is making us wait.
            may_be_slow = is_server_up and isinstance(error, socket.timeout)
            if may_be_slow:
                sender.chunk_size = SMALL_CHUNK_SIZE
            got_further = sender.furthest > before
            if got_further:
                tries.start_afresh()
            tries.pause_or_give_up(error, counts=not (got_further or may_be_slow))


def main():
    parser = argparse.ArgumentParser(description=__doc__)
    parser.add_argument("address", metavar="HOST:PORT")
    parser.add_argument("run")
    parser.add_argument("files", nargs=2, type=argparse.FileType("rb"), metavar="FILE")
    parser.add_argument("--shards", type=int, default=8)
    parser.add_argument("--look-ahead", type=int, default=1000)
    parser.add_argument("--gzip", action="store_true", help="publish gzipped shards")
    parser.add_argument(
        "--start-over", action="store_true", help="first drop any unpublished run of this name"
    )
    options = parser.parse_args()
    for file in options.files:
        if not file.seekable():
            parser.error(f"{file.name} is a pipe or a terminal, so it couldn't be resumed")
    if options.start_over:
        drop(options)
    with ThreadPoolExecutor(2) as pool:
        status, _ = pool.map(upload, [options] * 2, [1, 2], options.files)
    print("published {} pairs, and {} + {} unpaired reads".format(*status[3:]))


if __name__ == "__main__":
    main()
