#!/usr/bin/env python3
# Floods the built server from clients that ignore its goodbye and go on sending.
# The test runner sets PROGRAM and PORT.
import os
import socket
import subprocess
import time
from concurrent.futures import ThreadPoolExecutor

PORT = int(os.environ["PORT"])


def send_until_closed(client, line):
    deadline = time.monotonic() + 30
    try:
        while time.monotonic() < deadline:
            client.sendall(line * 10_000)
    except ConnectionError:
        pass


def flood(first_line, line, refusals):
    client = socket.create_connection(("127.0.0.1", PORT), timeout=30)
    with client, ThreadPoolExecutor() as pool:
        client.sendall(first_line)
        sending = pool.submit(send_until_closed, client, line)
        replies = client.makefile().read(1 << 20)
        assert replies.endswith(
            "Sorry, that's too many too quickly. Try again in a while.\n\n" * refusals
            + "Sorry, that's too many lines. Goodbye.\n\n"
        ), replies[-200:]

        dismissed = time.monotonic()
        sending.result()
        lingered = time.monotonic() - dismissed
        assert lingered < 4, f"the server read on for {lingered:.1f} s after its goodbye"


command = [os.environ["PROGRAM"], "--listen", f"127.0.0.1:{PORT}"]
server = subprocess.Popen(command, stdout=subprocess.PIPE)
try:
    assert server.stdout.readline().startswith(b"listening"), "the server didn't start"
    flood(b"\n", b"help\n", refusals=0)
    flood(b"join ann moss-and-stone\n", b"xyzzy\n", refusals=99)
finally:
    server.kill()
    server.wait()
