#!/usr/bin/env python3
"""Shows how the built server and the real client behave at some of the limits that they have."""
import gzip
import os
import subprocess

from harness import (
    ADDRESS,
    SHARDS,
    Connection,
    ask,
    chunk_request,
    published,
    run_all,
    send,
    server_command,
    start_server,
    stop,
    summary,
    wait_for_size,
)
from samples import numbered, record, records

NAMES = ["ash", "birch", "cedar", "elm"]
A, B = records(NAMES, 1), records(NAMES, 2)


def takes_a_file_that_is_cut_between_records_as_whole():
    server = start_server()
    assert send("cut", [A, B[:40]]).stdout == summary(2, 2, 0)
    client = send("cut", [A, B])
    assert (client.returncode, client.stderr) == (1, "cut_R2: ERR mismatch\n")
    assert ask("STATUS cut") == "published 80 40 2 2 0".split()
    stop(server)


def pairs_no_names_that_end_in_a_dot_and_a_number():
    server = start_server()
    files = [b"".join(record(f"{name}.{number}") for name in NAMES) for number in (1, 2)]
    assert send("dotted", files).stdout == summary(0, 4, 4)
    stop(server)


def loses_pairs_after_a_gap_that_is_longer_than_the_look_ahead():
    server = start_server()
    whole, with_gap = range(100), [*range(10), *range(15, 100)]
    for run, first, second, pair_count, unpaired in [
        ("gap-in-2", whole, with_gap, 91, [range(10, 19), range(15, 19)]),
        ("gap-in-1", with_gap, whole, 85, [range(15, 25), range(10, 25)]),
    ]:
        client = send(run, [numbered(first, 1), numbered(second, 2)], "--look-ahead=2")
        assert client.stdout == summary(pair_count, *map(len, unpaired))
        for number, indexes in enumerate(unpaired, 1):
            assert published(run)[f"unpaired_R{number}.fastq"] == numbered(indexes, number)
    stop(server)


def keeps_a_file_plain_once_some_of_it_is_saved():
    server = start_server()
    ask("CREATE oak 8 1000")
    with Connection(ADDRESS) as first, Connection(ADDRESS) as second:
        for number, sender, file in [(1, first, A), (2, second, B)]:
            sender.ask(f"SEND oak {number}")
            sender.ask(*chunk_request(0, file[:40]))
    wait_for_size(SHARDS / ".oak/shard-002_R2.fastq", 1)

    client = send("oak", [gzip.compress(A), B])
    assert (client.returncode, client.stderr) == (1, "oak_R1: this run began with another file\n")
    assert send("oak", [A, B]).stdout == summary(4, 0, 0)
    stop(server)


def exit_code(command):
    return subprocess.run(command, capture_output=True, timeout=60).returncode


def refuses_a_second_server_on_the_same_data():
    server = start_server()
    ask("CREATE elm 1 1")
    assert exit_code(server_command(address=f"127.0.0.1:{int(os.environ['PORT']) + 1}")) == 3
    assert ask("STATUS elm") == "unfinished 0 0".split()
    stop(server)


def refuses_to_save_every_0_bytes():
    assert exit_code(server_command("--save-every", "0")) == 2


run_all(
    takes_a_file_that_is_cut_between_records_as_whole,
    pairs_no_names_that_end_in_a_dot_and_a_number,
    loses_pairs_after_a_gap_that_is_longer_than_the_look_ahead,
    keeps_a_file_plain_once_some_of_it_is_saved,
    refuses_a_second_server_on_the_same_data,
    refuses_to_save_every_0_bytes,
)
