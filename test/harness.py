"""Runs the built server and the real client for the scripts. Each script starts in an empty folder,
with the server's path in PROGRAM and a free port in PORT."""
import os
import runpy
import subprocess
import sys
import time
import zlib
from pathlib import Path

PROJECT = Path(__file__).resolve().parent.parent
CLIENT = PROJECT / "client" / "send.py"
ADDRESS = f"127.0.0.1:{os.environ['PORT']}"
SHARDS = Path("data/shards")
MIB = 1 << 20
Connection = runpy.run_path(CLIENT)["Connection"]
children = []


def run_all(*scenarios):
    try:
        for scenario in scenarios:
            scenario()
    finally:
        for child in children:
            child.kill()


def start(command, env=None, stderr=None):
    child = subprocess.Popen(command, stdout=subprocess.PIPE, stderr=stderr, text=True, env=env)
    children.append(child)
    return child


# The server


def server_command(*options, address=ADDRESS):
    return [os.environ["PROGRAM"], "--listen", address, *options]


def start_server(*options, memory=None, log=None):
    env = {**os.environ, "STET_MEMORY": memory} if memory else None
    server = start(server_command(*options), env, log)
    assert server.stdout.readline().startswith("listening"), "the server didn't start"
    return server


def stop(server):
    server.terminate()
    assert server.wait(timeout=15) == 0, "the server didn't stop cleanly"


def kill(server):
    server.kill()
    server.wait()


def peak_memory(server):
    """Returns 0 on a system that doesn't say."""
    status = Path(f"/proc/{server.pid}/status")
    return int(status.read_text().split("VmHWM:")[1].split()[0]) << 10 if status.exists() else 0


# The client, which has its own defaults unless a script gives it options


def write_files(stem, files):
    """Returns their paths."""
    paths = [f"{stem}_R{number}" for number in (1, 2)]
    for path, file in zip(paths, files):
        Path(path).write_bytes(file)
    return paths


def client_command(run, paths, *options, address=ADDRESS, prelude=None):
    """The prelude is Python code that runs before the client does, such as to shorten its waits."""
    run_client = f"import runpy; runpy.run_path({str(CLIENT)!r}, run_name='__main__')"
    program = ["-c", f"{prelude}\n{run_client}"] if prelude else [CLIENT]
    return [sys.executable, *program, address, run, *paths, *options]


def start_client(run, files, *options, address=ADDRESS, prelude=None, stderr=None):
    paths = write_files(run, files)
    command = client_command(run, paths, *options, address=address, prelude=prelude)
    return start(command, stderr=stderr)


def send(run, files, *options):
    """Runs the client to its end."""
    command = client_command(run, write_files(run, files), *options)
    return subprocess.run(command, capture_output=True, text=True, timeout=120)


def summary(pairs, first_unpaired, second_unpaired):
    """What the client prints once a run is published."""
    return f"published {pairs} pairs, and {first_unpaired} + {second_unpaired} unpaired reads\n"


# Single requests


def ask(line):
    """Returns the words after OK. Any other reply raises."""
    with Connection(ADDRESS) as server:
        return server.ask(line)


def reply(server, line, body=b""):
    """Returns the whole reply, even if it's a refusal."""
    server.socket.sendall(line.encode() + b"\n" + body)
    return server.replies.readline().strip()


def chunk_request(offset, chunk):
    """Returns the line and the body."""
    return f"CHUNK {offset} {len(chunk)} {zlib.crc32(chunk):08x}", chunk


def slowest_status(run, is_done):
    slowest = 0
    while not is_done():
        began = time.monotonic()
        ask(f"STATUS {run}")
        slowest = max(slowest, time.monotonic() - began)
        time.sleep(0.02)
    return slowest


# The server's files


def published(run):
    assert not (SHARDS / f".{run}").exists(), "the extra disk isn't free"
    return {path.name: path.read_bytes() for path in (SHARDS / run).iterdir()}


def wait_for_size(path, size):
    deadline = time.monotonic() + 60
    while not path.exists() or path.stat().st_size < size:
        assert time.monotonic() < deadline, f"{path} didn't grow"
        time.sleep(0.001)
