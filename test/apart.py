#!/usr/bin/env python3
"""Sends the built server files that never get back in step, with the real client."""
import gzip
import re
import subprocess

from harness import (
    SHARDS,
    ask,
    kill,
    run_all,
    send,
    start_client,
    start_server,
    stop,
    summary,
    wait_for_size,
)
from samples import numbered

FILTERED = [
    numbered(range(50_000), 1),
    numbered((i for i in range(50_000) if i % 5 < 2 and not 10_000 <= i < 13_000), 2),
]


def expect_apart(run, files, *options):
    client = send(run, files, *options)
    assert (client.returncode, client.stdout) == (1, "")
    assert re.fullmatch(f"{run}_R[12]: ERR apart\n.*--start-over.*--look-ahead.*\n", client.stderr)
    assert not (SHARDS / run).exists() and ask(f"STATUS {run}")[0] == "unfinished"


def refuses_a_filtered_file_with_a_long_gap():
    for _ in range(2):
        server = start_server()
        expect_apart("oak", FILTERED)
        expect_apart("packed", [gzip.compress(file, mtime=0) for file in FILTERED], "--gzip")
        stop(server)

    server = start_server()
    client = send("oak", FILTERED, "--start-over", "--shards=2", "--look-ahead=10000")
    assert client.stdout == summary(18_800, 31_200, 0)
    stop(server)


def refuses_it_after_a_kill():
    server = start_server("--save-every", "10000")
    client = start_client("killed", FILTERED, stderr=subprocess.PIPE)
    wait_for_size(SHARDS / ".killed/unpaired_R2.fastq", 100_000)
    kill(server)
    server = start_server()
    assert "ERR apart" in client.communicate(timeout=120)[1] and client.returncode == 1
    expect_apart("killed", FILTERED)
    stop(server)


def draws_the_line_where_the_rule_does():
    server = start_server()
    for pairs, first, second, is_apart in [
        (0, 1001, 1001, True),
        (0, 1000, 5000, False),
        (9008, 1001, 1001, True),
        (9009, 1001, 1001, False),
        (9009, 5000, 1001, False),
    ]:
        run = f"{pairs}-{first}-{second}"
        files = [
            numbered([*range(pairs), *(f"{number}-{i}" for i in range(count))], number)
            for number, count in [(1, first), (2, second)]
        ]
        if is_apart:
            expect_apart(run, files)
        else:
            assert send(run, files).stdout == summary(pairs, first, second)
    stop(server)


run_all(
    refuses_a_filtered_file_with_a_long_gap,
    refuses_it_after_a_kill,
    draws_the_line_where_the_rule_does,
)
