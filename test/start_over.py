#!/usr/bin/env python3
"""Drops runs on the built server, with the real client and real folders."""
import gzip
import time
import zlib
from pathlib import Path

from gzipped import SHARDS, ask, client_command, published, send
from upload import ADDRESS, Connection, run_all, start, start_server, stop


def records(names, number):
    return "".join(f"@{name}/{number}\nACGT\n+\nFFFF\n" for name in names.split()).encode()


A, B = records("ash birch cedar elm", 1), records("ash cedar elm", 2)
AZ = bytes.fromhex("1f8b08000000000000ff015000afff") + A + bytes.fromhex("18cff21750000000")


def reply(server, line, body=b""):
    server.socket.sendall(line.encode() + b"\n" + body)
    return server.replies.readline().strip()


def send_chunk(server, offset, chunk):
    return reply(server, f"CHUNK {offset} {len(chunk)} {zlib.crc32(chunk):08x}", chunk)


def start_over_with_trees(run, first=A):
    client = send(run, [first, B], "--start-over")
    assert (client.returncode, client.stderr) == (0, ""), client.stderr
    assert client.stdout == "published 3 pairs, and 1 + 0 unpaired reads\n"
    assert published(run) == {
        **{f"shard-001_R{number}.fastq": records("ash elm", number) for number in (1, 2)},
        **{f"shard-002_R{number}.fastq": records("cedar", number) for number in (1, 2)},
        "unpaired_R1.fastq": records("birch", 1),
        "unpaired_R2.fastq": b"",
    }


def replaces_a_damaged_file():
    server = start_server()
    damaged = AZ[:22] + b"T" + AZ[23:]
    ask("CREATE damaged 2 10")
    with Connection(ADDRESS) as first, Connection(ADDRESS) as second:
        second.ask("SEND damaged 2")
        assert send_chunk(second, 0, B) == "OK 59"
        first.ask("SEND damaged 1")
        assert send_chunk(first, 0, damaged[:95]) == "OK 95"
        assert send_chunk(first, 95, damaged[95:]) == "ERR gzip"
    stop(server)

    server = start_server()
    assert send("damaged", [AZ, B]).returncode == 1
    start_over_with_trees("damaged", AZ)
    stop(server)


def keeps_a_published_run():
    def expect_refusals():
        with Connection(ADDRESS) as connection:
            assert reply(connection, "DROP oak") == "ERR published"
        client = send("oak", [A, B], "--start-over")
        assert (client.returncode, client.stdout, client.stderr) == (1, "", "oak: ERR published\n")
        assert ask("STATUS oak") == "published 80 59 3 1 0".split()

    server = start_server()
    start_over_with_trees("oak")
    files = published("oak")
    expect_refusals()
    assert published("oak") == files
    (SHARDS / "oak").rename("moved")
    expect_refusals()
    stop(server)


def follows_no_link():
    server = start_server()
    start_over_with_trees("linked")
    files = published("linked")
    for link in [SHARDS / ".elm", SHARDS / ".elm" / "packed"]:
        ask("CREATE elm 2 10")
        link.parent.mkdir(exist_ok=True)
        link.symlink_to((SHARDS / "linked").resolve())
        ask("DROP elm")
        assert SHARDS / ".elm" not in SHARDS.iterdir()
        assert published("linked") == files
    stop(server)


def stops_a_client_that_is_sending_the_wrong_files():
    server = start_server()
    # Each unpacks to 19 GB, so the client can't finish first.
    wrong = [gzip.compress(records("fir", number) * 1_000_000) * 1_000 for number in (1, 2)]
    client = start(client_command("wrong", wrong, "--shards=256", "--gzip"))
    shard = SHARDS / ".wrong" / "shard-256_R2.fastq"
    deadline = time.monotonic() + 60
    while not shard.exists() or shard.stat().st_size == 0:
        assert time.monotonic() < deadline, "the upload got no further"
        time.sleep(0.01)
    for number in (1, 2):
        Path(f"wrong_R{number}").unlink()  # The next client's files have these names.

    start_over_with_trees("wrong")
    assert client.wait(timeout=30) == 1
    stop(server)


run_all(
    replaces_a_damaged_file,
    keeps_a_published_run,
    follows_no_link,
    stops_a_client_that_is_sending_the_wrong_files,
)
