#!/usr/bin/env python3
"""Sends large gzipped files to the built server, and checks its gzipped shards with zlib."""
import gzip
import random
import subprocess
import sys
import time
import zlib
from concurrent.futures import ThreadPoolExecutor
from pathlib import Path

from upload import ADDRESS, CLIENT, Connection, run_all, start, start_server, stop

MIB = 1 << 20
SHARDS = Path("data/shards")
BASES = bytes(b"ACGT"[byte % 4] for byte in range(256))
QUALITIES = bytes(33 + byte % 41 for byte in range(256))


def random_reads(count, number):
    rng = random.Random(number)
    return [
        b"@r%d/%d\n%s\n+\n%s\n"
        % (i, number, rng.randbytes(150).translate(BASES), rng.randbytes(150).translate(QUALITIES))
        for i in range(count)
    ]


def client_command(run, files, *options):
    paths = [f"{run}_R{number}" for number in (1, 2)]
    for path, file in zip(paths, files):
        Path(path).write_bytes(file)
    return [sys.executable, CLIENT, ADDRESS, run, *paths, "--shards=2", "--look-ahead=10", *options]


def send(run, files, *options):
    command = client_command(run, files, *options)
    return subprocess.run(command, capture_output=True, text=True, timeout=120)


def ask(line):
    with Connection(ADDRESS) as server:
        return server.ask(line)


def send_starts(run, files, size):
    def send_start(number, file):
        with Connection(ADDRESS) as server:
            server.ask(f"SEND {run} {number}")
            for at in range(0, size, MIB):
                chunk = file[at : at + MIB]
                server.ask(f"CHUNK {at} {MIB} {zlib.crc32(chunk):08x}", chunk)

    with ThreadPoolExecutor(2) as pool:
        list(pool.map(send_start, (1, 2), files))


def published(run):
    assert not (SHARDS / f".{run}").exists(), "the extra disk isn't free"
    return {path.name: path.read_bytes() for path in (SHARDS / run).iterdir()}


def plain_shards(reads):
    shards = {f"unpaired_R{number}.fastq": b"" for number in (1, 2)}
    for number, half in enumerate(reads, 1):
        for i in (0, 1):
            shards[f"shard-00{i + 1}_R{number}.fastq"] = b"".join(half[i::2])
    return shards


def peak_memory(server):
    """Returns 0 on a system that doesn't say."""
    status = Path(f"/proc/{server.pid}/status")
    return int(status.read_text().split("VmHWM:")[1].split()[0]) << 10 if status.exists() else 0


def slowest_status(run, is_done):
    slowest = 0
    while not is_done():
        began = time.monotonic()
        ask(f"STATUS {run}")
        slowest = max(slowest, time.monotonic() - began)
        time.sleep(0.02)
    return slowest


def wait_for_size(path, size):
    deadline = time.monotonic() + 60
    while not path.exists() or path.stat().st_size < size:
        assert time.monotonic() < deadline, f"{path} didn't grow"
        time.sleep(0.001)


def resumes_a_file_that_was_cut_short():
    server = start_server()
    reads = [random_reads(20_000, number) for number in (1, 2)]
    files = [gzip.compress(b"".join(half), 1) for half in reads]
    client = send("short", [files[0][:-8], files[1]])
    assert client.returncode == 1 and client.stderr == "short_R1: ERR gzip\n"
    assert not (SHARDS / "short").exists()
    assert send("short", files).returncode == 0
    assert published("short") == plain_shards(reads)
    stop(server)


def refuses_a_sound_copy_once_damage_was_kept():
    """The damage is before the checkpoint that the file resumes from, and then after it."""
    server = start_server()
    files = [gzip.compress(b"".join(random_reads(9_000, number)), 0) for number in (1, 2)]
    for at, refusal in [(MIB, "another file"), (2 * MIB - 1000, "ERR mismatch")]:
        damaged = bytearray(files[0])
        damaged[damaged.index(b"\n+\n", at) - 1] = ord("N")
        ask(f"CREATE rot-{at} 2 10")
        send_starts(f"rot-{at}", [damaged, files[1]], 2 * MIB)
        assert refusal in send(f"rot-{at}", files).stderr
        assert "ERR gzip" in send(f"rot-{at}", [damaged, files[1]]).stderr
        assert not (SHARDS / f"rot-{at}").exists()
    stop(server)


def gives_the_same_packed_bytes():
    reads = [random_reads(245_000, number) for number in (1, 2)]
    expected = plain_shards(reads)
    with ThreadPoolExecutor() as pool:
        files = list(pool.map(lambda half: gzip.compress(b"".join(half), 1), reads))
        gzip_size = sum(pool.map(lambda text: len(gzip.compress(text, 4)), expected.values()))
    assert len(files[0]) > 40 * MIB

    server = start_server()
    assert send("unbroken", [b"".join(half) for half in reads], "--gzip").returncode == 0
    packed = published("unbroken")
    unpacked = {name: gzip.decompress(file) for name, file in packed.items()}
    assert unpacked == {f"{name}.gz": text for name, text in expected.items()}
    assert sum(map(len, packed.values())) <= 1.25 * gzip_size

    ask("CREATE broken 2 10 gzip")
    send_starts("broken", files, 20 * MIB)
    stop(server)
    server = start_server("--save-every", "3000000")
    for number in (1, 2):
        assert int(ask(f"SEND broken {number}")[0]) >= 18 * MIB

    client = start(client_command("broken", files, "--gzip"))
    wait_for_size(SHARDS / ".broken/shard-001_R1.fastq", len(expected["shard-001_R1.fastq"]) * 0.7)
    server.kill()
    server.wait()
    server = start_server()
    assert int(ask("STATUS broken")[1]) >= 0.7 * len(files[0]) - 2 * MIB

    wait_for_size(SHARDS / ".broken/packed/shard-001_R1.fastq.gz", MIB)
    server.kill()
    server.wait()
    server = start_server()
    assert client.wait(timeout=120) == 0
    assert published("broken") == packed
    stop(server)


def packs_the_most_shards_in_little_memory():
    files = [gzip.compress(b"".join(random_reads(8_191, number)), 1) * 60 for number in (1, 2)]
    server = start_server(memory="64M")
    client = send("tight", files, "--gzip", "--shards=256")
    assert (client.returncode, client.stderr) == (0, "") and len(published("tight")) == 514
    stop(server)


def stays_small_and_quick(run, file, pair_count):
    server = start_server()
    ask(f"CREATE {run} 2 10 gzip")
    client = start(client_command(run, [file, file], "--gzip"))
    assert slowest_status(run, lambda: client.poll() is not None) < 1
    assert client.stdout.read() == f"published {pair_count} pairs, and 0 + 0 unpaired reads\n"
    assert peak_memory(server) < 200_000_000
    stop(server)


def takes_files_that_unpack_to_far_more():
    packer = zlib.compressobj(6, wbits=31)
    reads = b"@a\n%s\n+\n%s\n" % (b"A" * 150, b"F" * 150) * 10_000
    file = b"".join(packer.compress(reads) for _ in range(300)) + packer.flush()
    assert 300 * len(reads) == 921_000_000 and len(file) < 6_000_000
    stays_small_and_quick("copies", file, 3_000_000)


def takes_files_of_tiny_members():
    file = b"".join(gzip.compress(bytes([byte])) + gzip.compress(b"") for byte in b"@a\n\n+\n\n")
    stays_small_and_quick("tiny", file * 30_000, 30_000)


if __name__ == "__main__":
    run_all(
        resumes_a_file_that_was_cut_short,
        refuses_a_sound_copy_once_damage_was_kept,
        gives_the_same_packed_bytes,
        packs_the_most_shards_in_little_memory,
        takes_files_that_unpack_to_far_more,
        takes_files_of_tiny_members,
    )
