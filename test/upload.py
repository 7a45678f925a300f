#!/usr/bin/env python3
"""Runs the built server with the real client, for what a simulation can't show: real sockets and
files, a real kill, a limit on memory, and the largest sizes that the limits allow."""
import itertools
import random
import shutil
import socket
import socketserver
import subprocess
import threading
import zlib
from concurrent.futures import ThreadPoolExecutor
from contextlib import ExitStack, suppress
from pathlib import Path

from harness import (
    ADDRESS,
    SHARDS,
    Connection,
    client_command,
    kill,
    run_all,
    send,
    start_client,
    start_server,
    stop,
    wait_for_size,
)
from samples import machine_record, record_of_size


class Run:
    """Two files. Each fragment is a record for each of them, or None where that read is missing."""

    def __init__(self, name, fragments, shards, look_ahead, address=ADDRESS):
        self.name, self.fragments, self.shards = name, fragments, shards
        files = [b"".join(reads[side] or b"" for reads in fragments) for side in (0, 1)]
        options = [f"--shards={shards}", f"--look-ahead={look_ahead}"]
        self.client = start_client(name, files, *options, address=address)

    def check(self):
        assert self.client.wait(timeout=120) == 0, f"{self.name} wasn't uploaded"
        folder = SHARDS / self.name
        assert len(list(folder.iterdir())) == 2 * self.shards + 2
        pairs = [reads for reads in self.fragments if all(reads)]
        for side in (0, 1):
            for i in range(self.shards):
                path = folder / f"shard-{i + 1:03}_R{side + 1}.fastq"
                expected = b"".join(reads[side] for reads in pairs[i :: self.shards])
                assert path.read_bytes() == expected, f"{path} is wrong"
            path = folder / f"unpaired_R{side + 1}.fastq"
            expected = b"".join(reads[side] for reads in self.fragments if not reads[1 - side])
            assert path.read_bytes() == expected, f"{path} is wrong"


def ordinary(count):
    """About one read in a hundred is missing, and the second file is the smaller."""
    rng = random.Random(count)
    fragments = [
        [machine_record(i, 1, 150), machine_record(i, 2, rng.randrange(151))] for i in range(count)
    ]
    for reads in rng.sample(fragments, count // 50):
        reads[rng.randrange(2)] = None
    return fragments


def survives_kills():
    server = start_server("--save-every", "1000000")
    run = Run("killed", ordinary(200_000), shards=4, look_ahead=1000)
    for size in (1_000_000, 4_000_000, 7_000_000):
        wait_for_size(SHARDS / ".killed/shard-001_R1.fastq", size)
        kill(server)
        server = start_server("--save-every", "1000000")
    run.check()
    stop(server)


class FlakyLink(socketserver.BaseRequestHandler):
    """Passes a connection on to the server, and cuts it once it has carried 2.5 MiB."""

    cuts = []

    def handle(self):
        with Connection(ADDRESS) as server, ThreadPoolExecutor(1) as pool:
            pool.submit(self.carry, server.socket, self.request)
            if self.carry(self.request, server.socket):
                self.cuts.append(self.client_address)

    @staticmethod
    def carry(source, sink):
        """Returns whether it reached the limit."""
        left = 5 << 19
        with suppress(OSError):
            while left and (data := source.recv(min(left, 1 << 16))):
                sink.sendall(data)
                left -= len(data)
        for end in (source, sink):
            with suppress(OSError):
                end.shutdown(socket.SHUT_RDWR)
        return left == 0


def survives_a_flaky_link():
    server = start_server()
    fragments = [[machine_record(i, number, 150) for number in (1, 2)] for i in range(112_500)]
    assert sum(len(reads[0]) for reads in fragments) >= 40_000_000
    with socketserver.ThreadingTCPServer(("127.0.0.1", 0), FlakyLink) as link:
        link.daemon_threads = True
        threading.Thread(target=link.serve_forever, daemon=True).start()
        address = f"127.0.0.1:{link.server_address[1]}"
        Run("flaky", fragments, shards=4, look_ahead=1000, address=address).check()
        link.shutdown()
    assert len(FlakyLink.cuts) >= 30
    stop(server)


def takes_the_largest_sizes():
    server = start_server()
    largest = [[machine_record(i, number, 4068) for number in (1, 2)] for i in range(20_001)]
    assert len(largest[0][0]) == 8192
    for reads in largest[:10_000]:
        reads[0] = None
    Run("largest", largest, shards=256, look_ahead=10_000).check()
    Run("smallest", [[record_of_size(7)] * 2] * 500_000, shards=1, look_ahead=1).check()

    fragments = ordinary(5_000)
    for run in [Run(f"many-{i}", fragments, shards=2, look_ahead=100) for i in range(32)]:
        run.check()
    stop(server)


def finishes_in_little_memory():
    server = start_server(memory="64M")
    Run("tight", ordinary(100_000), shards=8, look_ahead=1000).check()
    stop(server)


def send_in_bursts(names, total_size, rng):
    """One run at a time gets some pairs, while the others are silent. Any ERR raises."""
    chunks = [b"".join(machine_record(i, n, 150) for i in range(2_500)) for n in (1, 2)]
    size, checksums = len(chunks[0]), [zlib.crc32(chunk) for chunk in chunks]
    with ExitStack() as stack:
        senders = {name: [stack.enter_context(Connection(ADDRESS)) for _ in "12"] for name in names}
        for name in names:
            for number, sender in enumerate(senders[name], 1):
                sender.ask(f"CREATE {name} 4 100")
                sender.ask(f"SEND {name} {number}")
        offsets = dict.fromkeys(names, 0)
        while 2 * sum(offsets.values()) < total_size:
            name = rng.choice(names)
            for _ in range(rng.randint(1, 12)):
                for sender, chunk, checksum in zip(senders[name], chunks, checksums):
                    sender.ask(f"CHUNK {offsets[name]} {size} {checksum:08x}", chunk)
                offsets[name] += size


def takes_more_than_its_memory_holds():
    rng = random.Random(1)
    for case, megabytes in enumerate([64, 64, 128, 128, 256, 512]):
        save_every = rng.choice([32, 256, 1024]) << 20
        names = [f"burst-{case}-{i}" for i in range(rng.randint(megabytes // 32, megabytes // 16))]
        server = start_server("--save-every", str(save_every), memory=f"{megabytes}M")
        send_in_bursts(names, megabytes << 20, rng)
        stop(server)


def create_until_refused(prefix, shards):
    """Returns how many runs it created."""
    with Connection(ADDRESS) as server:
        try:
            for i in itertools.count():
                server.ask(f"CREATE {prefix}-{i} {shards} 1")
        except ConnectionError as error:
            assert str(error) == "ERR down"
            return i


def works_when_full_of_runs():
    rng = random.Random(2)
    fragments = ordinary(20_000)
    for shards in (1, rng.randint(2, 255), 256):
        shutil.rmtree("data", ignore_errors=True)
        megabytes = rng.randint(64, 96)
        memory = f"{megabytes}M"
        prefixes = [letter * rng.randint(1, 90) for letter in "abcdef"]
        server = start_server(memory=memory)
        with Connection(ADDRESS) as connection:
            for name in ("now", "restarted", "unwanted"):
                connection.ask(f"CREATE {name} 8 100")
        with ThreadPoolExecutor(6) as pool:
            assert 3 + sum(pool.map(create_until_refused, prefixes, [shards] * 6)) == 64 * megabytes
        with Connection(ADDRESS) as connection:
            connection.ask("DROP unwanted")
        assert create_until_refused("instead", shards) == 1
        Run("now", fragments, shards=8, look_ahead=100).check()
        stop(server)

        server = start_server(memory=memory)
        Run("restarted", fragments, shards=8, look_ahead=100).check()
        stop(server)


def refuses_a_pipe():
    server = start_server()
    Path("empty.fastq").touch()
    command = client_command("piped", ["empty.fastq", "/dev/stdin"])
    client = subprocess.run(command, input="", capture_output=True, text=True, timeout=30)
    assert client.returncode == 2 and "is a pipe" in client.stderr
    stop(server)


def refuses_the_wrong_half():
    server = start_server()
    fragments = [[machine_record(i, number, 4) for number in (1, 2)] for i in range(2)]
    first = b"".join(reads[0] for reads in fragments)
    client = send("twice", [first, first], "--shards=1", "--look-ahead=1")
    assert client.returncode == 1 and "ERR record 0 mate" in client.stderr
    assert not (SHARDS / "twice").exists()
    Run("twice", fragments, shards=1, look_ahead=1).check()
    stop(server)


run_all(
    refuses_a_pipe,
    refuses_the_wrong_half,
    survives_kills,
    survives_a_flaky_link,
    takes_the_largest_sizes,
    finishes_in_little_memory,
    takes_more_than_its_memory_holds,
    works_when_full_of_runs,
)
