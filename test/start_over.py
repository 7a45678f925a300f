#!/usr/bin/env python3
"""Drops runs on the built server, with the real client and real folders."""
import gzip
from pathlib import Path

from harness import (
    ADDRESS,
    SHARDS,
    Connection,
    ask,
    chunk_request,
    published,
    reply,
    run_all,
    send,
    start_client,
    start_server,
    stop,
    summary,
    wait_for_size,
)
from samples import records

SETTINGS = ["--shards=2", "--look-ahead=10"]
A, B = records(["ash", "birch", "cedar", "elm"], 1), records(["ash", "cedar", "elm"], 2)
AZ = bytes.fromhex("1f8b08000000000000ff015000afff") + A + bytes.fromhex("18cff21750000000")


def start_over_with_trees(run, first=A):
    client = send(run, [first, B], *SETTINGS, "--start-over")
    assert (client.returncode, client.stderr) == (0, ""), client.stderr
    assert client.stdout == summary(3, 1, 0)
    assert published(run) == {
        **{f"shard-001_R{number}.fastq": records(["ash", "elm"], number) for number in (1, 2)},
        **{f"shard-002_R{number}.fastq": records(["cedar"], number) for number in (1, 2)},
        "unpaired_R1.fastq": records(["birch"], 1),
        "unpaired_R2.fastq": b"",
    }


def replaces_a_damaged_file():
    server = start_server()
    damaged = AZ[:22] + b"T" + AZ[23:]
    ask("CREATE damaged 2 10")
    with Connection(ADDRESS) as first, Connection(ADDRESS) as second:
        second.ask("SEND damaged 2")
        assert reply(second, *chunk_request(0, B)) == "OK 59"
        first.ask("SEND damaged 1")
        assert reply(first, *chunk_request(0, damaged[:95])) == "OK 95"
        assert reply(first, *chunk_request(95, damaged[95:])) == "ERR gzip"
    stop(server)

    server = start_server()
    assert send("damaged", [AZ, B], *SETTINGS).returncode == 1
    start_over_with_trees("damaged", AZ)
    stop(server)


def keeps_a_published_run():
    def expect_refusals():
        with Connection(ADDRESS) as connection:
            assert reply(connection, "DROP oak") == "ERR published"
        client = send("oak", [A, B], *SETTINGS, "--start-over")
        assert (client.returncode, client.stdout, client.stderr) == (1, "", "oak: ERR published\n")
        assert ask("STATUS oak") == "published 80 59 3 1 0".split()

    server = start_server()
    start_over_with_trees("oak")
    files = published("oak")
    expect_refusals()
    assert published("oak") == files
    (SHARDS / "oak").rename("moved")
    expect_refusals()
    stop(server)


def follows_no_link():
    server = start_server()
    start_over_with_trees("linked")
    files = published("linked")
    for link in [SHARDS / ".elm", SHARDS / ".elm" / "packed"]:
        ask("CREATE elm 2 10")
        link.parent.mkdir(exist_ok=True)
        link.symlink_to((SHARDS / "linked").resolve())
        ask("DROP elm")
        assert SHARDS / ".elm" not in SHARDS.iterdir()
        assert published("linked") == files
    stop(server)


def stops_a_client_that_is_sending_the_wrong_files():
    server = start_server()
    # Each unpacks to 19 GB, so the client can't finish first.
    wrong = [gzip.compress(records(["fir"], number) * 1_000_000) * 1_000 for number in (1, 2)]
    client = start_client("wrong", wrong, "--shards=256", "--look-ahead=10", "--gzip")
    wait_for_size(SHARDS / ".wrong/shard-256_R2.fastq", 1)
    for number in (1, 2):
        Path(f"wrong_R{number}").unlink()  # The next client's files have these names.

    start_over_with_trees("wrong")
    assert client.wait(timeout=30) == 1
    stop(server)


run_all(
    replaces_a_damaged_file,
    keeps_a_published_run,
    follows_no_link,
    stops_a_client_that_is_sending_the_wrong_files,
)
