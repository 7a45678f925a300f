#!/usr/bin/env python3
"""Puts a relay, whose connections go silent or slow, between the client and the built server."""
import socket
import socketserver
import threading
import time
from concurrent.futures import ThreadPoolExecutor
from contextlib import contextmanager, suppress

from harness import ADDRESS, Connection, kill, run_all, start_client, start_server, stop, summary
from samples import numbered

# The client's clock runs this much faster. A timeout and a pause mustn't add up to three minutes.
HASTE = 60
HURRIED = f"""
import socket, time
monotonic, sleep, settimeout = time.monotonic, time.sleep, socket.socket.settimeout
def hurry(seconds, limit):
    assert seconds < limit
    return seconds / {HASTE}
time.monotonic = lambda: monotonic() * {HASTE}
time.sleep = lambda seconds: sleep(hurry(seconds, 60))
socket.socket.settimeout = lambda self, seconds: settimeout(self, hurry(seconds, 120))
"""


class Link(socketserver.BaseRequestHandler):
    """One connection. Once it's silent, it stays open and passes nothing on."""

    number, is_silent = None, False

    def handle(self):
        self.server.links.append(self)
        with suppress(OSError), Connection(ADDRESS) as server:
            self.server_socket = server.socket
            threading.Thread(target=self.carry_replies, daemon=True).start()
            while data := self.receive(self.request):
                if data.startswith(b"SEND"):
                    self.number = int(data.split()[2])
                self.server.on_request(self, data)
                with suppress(OSError):
                    server.socket.sendall(data)
            server.socket.shutdown(socket.SHUT_RDWR)

    def carry_replies(self):
        with suppress(OSError):
            while data := self.receive(self.server_socket):
                self.request.sendall(data)
            self.request.shutdown(socket.SHUT_RDWR)

    def receive(self, source):
        data = b""
        with suppress(OSError):
            data = source.recv(1 << 14)
        if self.is_silent:
            self.server.has_ended.wait()
            return b""
        return data


@contextmanager
def relayed_client(run, files, on_request):
    """Yields the client and its links. `on_request` sees each piece that the client sends."""
    with socketserver.ThreadingTCPServer(("127.0.0.1", 0), Link) as relay:
        relay.daemon_threads = True
        relay.links, relay.on_request, relay.has_ended = [], on_request, threading.Event()
        threading.Thread(target=relay.serve_forever, args=[0.01], daemon=True).start()
        address = f"127.0.0.1:{relay.server_address[1]}"
        options = ["--shards=2", "--look-ahead=10"]
        yield start_client(run, files, *options, address=address, prelude=HURRIED), relay.links
        relay.has_ended.set()
        relay.shutdown()


def files_of(count):
    return [numbered(range(count), number, b"A" * 150) for number in (1, 2)]


def expect_published(client, count):
    output, _ = client.communicate(timeout=60)
    assert output == summary(count, 0, 0)


def resumes_after_a_restart_that_it_never_hears_of():
    files = files_of(200_000)
    for silent in [{1}, {1, 2}]:
        is_behind, has_restarted = threading.Event(), threading.Event()

        def hold_up_file_2(link, data):
            if link.number == 2 and data.startswith(b"CHUNK %d " % (40 << 20)):
                is_behind.set()
                has_restarted.wait()

        server = start_server()
        with relayed_client(f"restart-{len(silent)}", files, hold_up_file_2) as (client, links):
            assert is_behind.wait(60)
            time.sleep(0.3)
            for link in links:
                link.is_silent = link.number in silent
            kill(server)
            server = start_server()
            has_restarted.set()
            expect_published(client, 200_000)
        stop(server)


def tries_again_within_three_minutes_wherever_it_hears_nothing():
    def check(request, count):
        silenced = []

        def silence(link, data):
            if data.startswith(request.encode()) and len(silenced) < count:
                link.is_silent = True
                silenced.append(link)

        with relayed_client(f"{request.lower()}-{count}", files, silence) as (client, links):
            expect_published(client, 4_000)
        assert len(silenced) >= count

    server, files = start_server(), files_of(4_000)
    with ThreadPoolExecutor(5) as pool:
        for count in (1, 2):
            list(pool.map(check, ["CREATE", "SEND", "CHUNK", "END", "STATUS"], [count] * 5))
    stop(server)


def outlasts_a_slow_link():
    """To the client, a whole chunk of file 2 takes four minutes, and file 1 waits for twenty."""

    def slow_file_2(link, data):
        if link.number == 2:
            time.sleep(len(data) / (1 << 20) * 240 / HASTE)

    server = start_server()
    first, second = files_of(1)
    with relayed_client("slow", [first, b"\n" * (5 << 20) + second], slow_file_2) as (client, _):
        expect_published(client, 1)
    stop(server)


def gives_up_on_a_server_that_never_answers():
    def silence(link, _):
        link.is_silent = True

    server = start_server()
    with relayed_client("mute", files_of(1), silence) as (client, links):
        assert client.wait(timeout=60) == 1 and len(links) in (19, 20)
    stop(server)


run_all(
    resumes_after_a_restart_that_it_never_hears_of,
    tries_again_within_three_minutes_wherever_it_hears_nothing,
    outlasts_a_slow_link,
    gives_up_on_a_server_that_never_answers,
)
