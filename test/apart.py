#!/usr/bin/env python3
"""Sends the built server files that never get back in step, with the real client."""
import gzip
import re
import subprocess

from gzipped import SHARDS, ask, client_command, send, wait_for_size
from upload import run_all, start_server, stop

DEFAULTS = ["--shards=8", "--look-ahead=1000"]


def records(names, number):
    return "".join(f"@r{name}/{number}\nACGT\n+\nFFFF\n" for name in names).encode()


FILTERED = [
    records(range(50_000), 1),
    records((i for i in range(50_000) if i % 5 < 2 and not 10_000 <= i < 13_000), 2),
]


def expect_apart(run, files, *options):
    client = send(run, files, *DEFAULTS, *options)
    assert (client.returncode, client.stdout) == (1, "")
    assert re.fullmatch(f"{run}_R[12]: ERR apart\n.*--start-over.*--look-ahead.*\n", client.stderr)
    assert not (SHARDS / run).exists() and ask(f"STATUS {run}")[0] == "unfinished"


def refuses_a_filtered_file_with_a_long_gap():
    for _ in range(2):
        server = start_server()
        expect_apart("oak", FILTERED)
        expect_apart("packed", [gzip.compress(file, mtime=0) for file in FILTERED], "--gzip")
        stop(server)

    server = start_server()
    client = send("oak", FILTERED, "--start-over", "--look-ahead=10000")
    assert client.stdout == "published 18800 pairs, and 31200 + 0 unpaired reads\n"
    stop(server)


def refuses_it_after_a_kill():
    server = start_server("--save-every", "10000")
    command = client_command("killed", FILTERED, *DEFAULTS)
    with subprocess.Popen(command, stderr=subprocess.PIPE, text=True) as client:
        wait_for_size(SHARDS / ".killed/unpaired_R2.fastq", 100_000)
        server.kill()
        server.wait()
        server = start_server()
        assert "ERR apart" in client.communicate(timeout=120)[1] and client.returncode == 1
    expect_apart("killed", FILTERED)
    stop(server)


def draws_the_line_where_the_rule_does():
    server = start_server()
    for pairs, first, second, is_apart in [
        (0, 1001, 1001, True),
        (0, 1000, 5000, False),
        (9008, 1001, 1001, True),
        (9009, 1001, 1001, False),
        (9009, 5000, 1001, False),
    ]:
        run = f"{pairs}-{first}-{second}"
        files = [
            records([*range(pairs), *(f"{number}-{i}" for i in range(count))], number)
            for number, count in [(1, first), (2, second)]
        ]
        if is_apart:
            expect_apart(run, files)
        else:
            expected = f"published {pairs} pairs, and {first} + {second} unpaired reads\n"
            assert send(run, files, *DEFAULTS).stdout == expected
    stop(server)


run_all(
    refuses_a_filtered_file_with_a_long_gap,
    refuses_it_after_a_kill,
    draws_the_line_where_the_rule_does,
)
