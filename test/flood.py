#!/usr/bin/env python3
# Floods the built server from clients that ignore its goodbye and go on sending.
import time
from concurrent.futures import ThreadPoolExecutor

from harness import connect, running_server


def send_until_closed(client, line):
    deadline = time.monotonic() + 30
    try:
        while time.monotonic() < deadline:
            client.sendall(line * 10_000)
    except ConnectionError:
        pass


def flood(first_line, line, refusals):
    with connect() as client, ThreadPoolExecutor() as pool:
        client.sendall(first_line)
        sending = pool.submit(send_until_closed, client, line)
        replies = client.makefile().read(1 << 20)
        assert replies.endswith(
            "Sorry, that's too many too quickly. Try again in a while.\n\n" * refusals
            + "Sorry, that's too many lines. Goodbye.\n\n"
        ), replies[-200:]

        dismissed = time.monotonic()
        sending.result()
        lingered = time.monotonic() - dismissed
        assert lingered < 4, f"the server read on for {lingered:.1f} s after its goodbye"


with running_server(hour="10s"):
    flood(b"\n", b"help\n", refusals=0)
    flood(b"join ann moss-and-stone\n", b"xyzzy\n", refusals=99)
