#!/usr/bin/env python3
# Opens a garden that was saved before there was fruit or old age. old_garden/ has its data, and the
# replies that the old server gave. Ann's tree is ten years old and staked, and bo may prune it.
# The test runner sets PROGRAM and PORT.
import os
import socket
import subprocess
import tarfile
from pathlib import Path

PORT = int(os.environ["PORT"])
OLD = Path(__file__).parent / "old_garden"


def ask(gardener, line):
    with socket.create_connection(("127.0.0.1", PORT), timeout=30) as client:
        client.sendall(f"login {gardener} moss-and-stone\n{line}\nquit\n".encode())
        _greeting, _welcome, reply, *_ = client.makefile().read().split("\n\n")
    return [row.split() for row in reply.splitlines()]


def old_reply(name):
    return [row.split() for row in (OLD / f"{name}.txt").read_text().splitlines()]


with tarfile.open(OLD / "data.tar.xz") as saved:
    saved.extractall()

command = [os.environ["PROGRAM"], "--listen", f"127.0.0.1:{PORT}", "--hour", "1h"]
server = subprocess.Popen(command, stdout=subprocess.PIPE)
try:
    assert server.stdout.readline().startswith(b"listening"), "the server didn't start"
    for gardener in ["ann", "bo"]:
        assert ask(gardener, "news") == old_reply(f"news-{gardener}")

    assert ask("ann", "plants")[1:] == [old_reply("plants")[1] + ["0", "112"]]
    assert ask("ann", "gardeners")[1:] == [old_reply("gardeners")[1] + ["0", "0"]]

    size, stake, pruners, headings, *shoots = old_reply("show")
    life = "It has 0 fruit, and 112 nights left.".split()
    assert ask("ann", "show 1") == [size, stake, pruners, life, headings + ["fruit"], *shoots]
finally:
    server.kill()
    server.wait()
