#!/usr/bin/env python3
"""Sends large gzipped files to the built server, and checks its gzipped shards with zlib."""
import gzip
import zlib
from concurrent.futures import ThreadPoolExecutor

from harness import (
    ADDRESS,
    MIB,
    SHARDS,
    Connection,
    ask,
    chunk_request,
    kill,
    peak_memory,
    published,
    run_all,
    send,
    slowest_status,
    start_client,
    start_server,
    stop,
    summary,
    wait_for_size,
)
from samples import random_reads, record

SETTINGS = ["--shards=2", "--look-ahead=10"]


def send_starts(run, files, size):
    def send_start(number, file):
        with Connection(ADDRESS) as server:
            server.ask(f"SEND {run} {number}")
            for at in range(0, size, MIB):
                server.ask(*chunk_request(at, file[at : at + MIB]))

    with ThreadPoolExecutor(2) as pool:
        list(pool.map(send_start, (1, 2), files))


def plain_shards(reads):
    shards = {f"unpaired_R{number}.fastq": b"" for number in (1, 2)}
    for number, half in enumerate(reads, 1):
        for i in (0, 1):
            shards[f"shard-00{i + 1}_R{number}.fastq"] = b"".join(half[i::2])
    return shards


def resumes_a_file_that_was_cut_short():
    server = start_server()
    reads = [random_reads(20_000, number) for number in (1, 2)]
    files = [gzip.compress(b"".join(half), 1) for half in reads]
    client = send("short", [files[0][:-8], files[1]], *SETTINGS)
    assert client.returncode == 1 and client.stderr == "short_R1: ERR gzip\n"
    assert not (SHARDS / "short").exists()
    assert send("short", files, *SETTINGS).returncode == 0
    assert published("short") == plain_shards(reads)
    stop(server)


def refuses_a_sound_copy_once_damage_was_kept():
    """The damage is before the checkpoint that the file resumes from, and then after it."""
    server = start_server()
    files = [gzip.compress(b"".join(random_reads(9_000, number)), 0) for number in (1, 2)]
    for at, refusal in [(MIB, "another file"), (2 * MIB - 1000, "ERR mismatch")]:
        damaged = bytearray(files[0])
        damaged[damaged.index(b"\n+\n", at) - 1] = ord("N")
        ask(f"CREATE rot-{at} 2 10")
        send_starts(f"rot-{at}", [damaged, files[1]], 2 * MIB)
        assert refusal in send(f"rot-{at}", files, *SETTINGS).stderr
        assert "ERR gzip" in send(f"rot-{at}", [damaged, files[1]], *SETTINGS).stderr
        assert not (SHARDS / f"rot-{at}").exists()
    stop(server)


def gives_the_same_packed_bytes():
    reads = [random_reads(245_000, number) for number in (1, 2)]
    expected = plain_shards(reads)
    with ThreadPoolExecutor() as pool:
        files = list(pool.map(lambda half: gzip.compress(b"".join(half), 1), reads))
        gzip_size = sum(pool.map(lambda text: len(gzip.compress(text, 4)), expected.values()))
    assert len(files[0]) > 40 * MIB

    server = start_server()
    plain_files = [b"".join(half) for half in reads]
    assert send("unbroken", plain_files, *SETTINGS, "--gzip").returncode == 0
    packed = published("unbroken")
    unpacked = {name: gzip.decompress(file) for name, file in packed.items()}
    assert unpacked == {f"{name}.gz": text for name, text in expected.items()}
    assert sum(map(len, packed.values())) <= 1.25 * gzip_size

    ask("CREATE broken 2 10 gzip")
    send_starts("broken", files, 20 * MIB)
    stop(server)
    server = start_server("--save-every", "3000000")
    for number in (1, 2):
        assert int(ask(f"SEND broken {number}")[0]) >= 18 * MIB

    client = start_client("broken", files, *SETTINGS, "--gzip")
    wait_for_size(SHARDS / ".broken/shard-001_R1.fastq", len(expected["shard-001_R1.fastq"]) * 0.7)
    kill(server)
    server = start_server()
    assert int(ask("STATUS broken")[1]) >= 0.7 * len(files[0]) - 2 * MIB

    wait_for_size(SHARDS / ".broken/packed/shard-001_R1.fastq.gz", MIB)
    kill(server)
    server = start_server()
    assert client.wait(timeout=120) == 0
    assert published("broken") == packed
    stop(server)


def packs_the_most_shards_in_little_memory():
    files = [gzip.compress(b"".join(random_reads(8_191, number)), 1) * 60 for number in (1, 2)]
    server = start_server(memory="64M")
    client = send("tight", files, "--shards=256", "--look-ahead=10", "--gzip")
    assert (client.returncode, client.stderr) == (0, "") and len(published("tight")) == 514
    stop(server)


def stays_small_and_quick(run, file, pair_count):
    server = start_server()
    ask(f"CREATE {run} 2 10 gzip")
    client = start_client(run, [file, file], *SETTINGS, "--gzip")
    assert slowest_status(run, lambda: client.poll() is not None) < 1
    assert client.stdout.read() == summary(pair_count, 0, 0)
    assert peak_memory(server) < 200_000_000
    stop(server)


def takes_files_that_unpack_to_far_more():
    packer = zlib.compressobj(6, wbits=31)
    reads = record("a", b"A" * 150) * 10_000
    file = b"".join(packer.compress(reads) for _ in range(300)) + packer.flush()
    assert 300 * len(reads) == 921_000_000 and len(file) < 6_000_000
    stays_small_and_quick("copies", file, 3_000_000)


def takes_files_of_tiny_members():
    file = b"".join(gzip.compress(bytes([byte])) + gzip.compress(b"") for byte in record("a", b""))
    stays_small_and_quick("tiny", file * 30_000, 30_000)


run_all(
    resumes_a_file_that_was_cut_short,
    refuses_a_sound_copy_once_damage_was_kept,
    gives_the_same_packed_bytes,
    packs_the_most_shards_in_little_memory,
    takes_files_that_unpack_to_far_more,
    takes_files_of_tiny_members,
)
