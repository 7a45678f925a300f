#!/usr/bin/env python3
"""Packs a run of 12 GB, which takes over a minute and needs 20 GB of disk. Run it in an empty
folder, with the built server in PROGRAM and a free port in PORT."""
import gzip
import shutil
import socket
import struct
import sys
import time
import zlib
from concurrent.futures import ThreadPoolExecutor
from pathlib import Path

sys.path.insert(0, str(Path(__file__).resolve().parent.parent / "test"))
from harness import (
    ADDRESS,
    MIB,
    SHARDS,
    Connection,
    chunk_request,
    peak_memory,
    run_all,
    slowest_status,
    start_server,
    stop,
    wait_for_size,
)
from samples import random_reads


def send_to_end(run, number, member_count):
    """Each member has 2 MB of text. Returns the connection, which is waiting for END's reply."""
    member = gzip.compress(b"".join(random_reads(6_400, number)))
    server, offset, checksum = Connection(ADDRESS), 0, 0
    server.socket.settimeout(None)
    server.ask(f"CREATE {run} 1 10 gzip")
    server.ask(f"SEND {run} {number}")
    for chunk in [member[: MIB // 2], member[MIB // 2 :]] * member_count:
        server.ask(*chunk_request(offset, chunk))
        offset, checksum = offset + len(chunk), zlib.crc32(chunk, checksum)
    server.socket.sendall(f"END {offset} {checksum:08x}\n".encode())
    return server


def send_until_packing(run, member_count):
    with ThreadPoolExecutor(2) as pool:
        senders = list(pool.map(send_to_end, [run] * 2, (1, 2), [member_count] * 2))
    wait_for_size(SHARDS / f".{run}/packed/shard-001_R1.fastq.gz", MIB)
    return senders


def packing_holds_up_nobody():
    server = start_server()
    first, second = send_until_packing("long", 3_000)
    with second:
        second.socket.setsockopt(socket.SOL_SOCKET, socket.SO_LINGER, struct.pack("ii", 1, 0))
    began = time.monotonic()
    with first, ThreadPoolExecutor(1) as pool:
        reply = pool.submit(first.replies.readline)
        slowest = slowest_status("long", reply.done)
    took, memory = time.monotonic() - began, peak_memory(server)
    print(f"packed in {took:.0f} s and {memory // 10**6} MB, and STATUS took up to {slowest:.3f} s")
    assert reply.result() == "OK\n" and not (SHARDS / ".long").exists()
    assert took > 65, "this machine needs a larger run"
    assert slowest < 1 and memory < 200_000_000

    first, second = send_until_packing("stopped", 300)
    began = time.monotonic()
    stop(server)
    assert time.monotonic() - began < 3 and first.replies.readline() == "ERR down\n"


try:
    run_all(packing_holds_up_nobody)
finally:
    shutil.rmtree("data")
