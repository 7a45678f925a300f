#!/usr/bin/env python3
"""Gives the built server just the memory that README.md says to allow."""
import gzip
import random
import re
import shutil
import time
from pathlib import Path

from harness import (
    PROJECT,
    client_command,
    run_all,
    start,
    start_server,
    stop,
    summary,
    write_files,
)
from samples import numbered, record, record_of_size

README = (PROJECT / "README.md").read_text()


def allowance(upload_count, look_ahead):
    per_upload, per_thousand = (
        int(re.search(rf"\| {row} \| (\d+) MB \|", README)[1])
        for row in ["Each upload at a time", "Each 1,000 records of an upload's look-ahead"]
    )
    return upload_count * (per_upload + per_thousand * look_ahead // 1_000)


def expect_no_stall(files, counts, upload_count, look_ahead, *options):
    """No client may have to try again, and no chunk may have to wait for memory."""
    paths = write_files("reads", files)
    options = [f"--look-ahead={look_ahead}", *options]
    with open("server.log", "w") as log, open("clients.log", "w") as complaints:
        server = start_server(memory=f"{allowance(upload_count, look_ahead)}M", log=log)
        clients = [
            start(client_command(f"run-{i}", paths, *options), stderr=complaints)
            for i in range(upload_count)
        ]

    deadline, is_done = time.monotonic() + 120, False
    while not is_done:
        time.sleep(0.1)
        is_done = all(client.poll() is not None for client in clients)
        assert not (complaint := Path("clients.log").read_text()), complaint
        assert "waiting for memory" not in Path("server.log").read_text(), "a chunk had to wait"
        assert time.monotonic() < deadline, "the uploads are unfinished"
    for client in clients:
        assert client.stdout.read() == summary(*counts)
    stop(server)
    shutil.rmtree("data")


def takes_four_ordinary_uploads():
    bases, kept = b"A" * 50, (i for i in range(600_000) if i % 100)
    files = [numbered(range(600_000), 1, bases), numbered(kept, 2, bases)]
    expect_no_stall(files, (594_000, 6_000, 0), 4, 1_000)


def takes_the_largest_look_ahead():
    bases = b"A" * 4_000
    files = [numbered(range(15_000), 1, bases), numbered(range(1, 15_000), 2, bases)]
    expect_no_stall(files, (14_999, 1, 0), 1, 10_000)


def expect_no_stall_with(sizes, level, upload_count, look_ahead, *options):
    """Each size of record gets a stretch of the files, with a gap that fills both look-aheads."""
    counts = [look_ahead + (5 << 20) // size for size in sizes]
    stretches = [record_of_size(size) * count for size, count in zip(sizes, counts)]
    files = [b"".join(gap + stretch for stretch in stretches) for gap in (record("b", b""), b"")]
    if level is not None:
        files = [gzip.compress(file, level) for file in files]
    expect_no_stall(files, (sum(counts), len(sizes), 0), upload_count, look_ahead, *options)


def takes_reads_of_any_length():
    """The smallest records cost the most in a chunk, and the largest in a look-ahead."""
    rng = random.Random(3)
    for level in (None, 0, 1):
        expect_no_stall_with([7], level, 1, 1, "--shards=1")
        expect_no_stall_with([7, 8192, 7], level, 4, 1_000, "--gzip")
        expect_no_stall_with([7, 8192, 7], level, 1, 10_000)
        sizes = [rng.randint(7, limit) for limit in (30, 300, 8192)]
        look_ahead, shards = rng.randint(1, 10_000), rng.randint(1, 256)
        expect_no_stall_with(sizes, level, 2, look_ahead, f"--shards={shards}")


run_all(takes_reads_of_any_length, takes_four_ordinary_uploads, takes_the_largest_look_ahead)
