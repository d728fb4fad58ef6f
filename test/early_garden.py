#!/usr/bin/env python3
# Opens a garden where ann and bo joined on an early build, with passwords that aren't UTF-8.
# It was last saved before there was a `gifts` command. early_garden/ has its data, and the news that
# cy and di had then. Cy has tree 1 and fern 2.
# The test runner sets PROGRAM and PORT.
import os
import socket
import subprocess
import tarfile
from pathlib import Path

PORT = int(os.environ["PORT"])
EARLY = Path(__file__).parent / "early_garden"


# Returns the replies that come after the greeting, until the connection closes.
def replies_to(lines):
    with socket.create_connection(("127.0.0.1", PORT), timeout=30) as client:
        client.sendall(lines + b"\nquit\n")
        return client.makefile().read().split("\n\n")[1:-1]


def ask(gardener, line):
    return replies_to(f"login {gardener} moss-and-stone\n{line}".encode())[1]


with tarfile.open(EARLY / "data.tar.xz") as saved:
    saved.extractall()

command = [os.environ["PROGRAM"], "--listen", f"127.0.0.1:{PORT}", "--hour", "1h"]
server = subprocess.Popen(command, stdout=subprocess.PIPE)
try:
    assert server.stdout.readline().startswith(b"listening"), "the server didn't start"
    for line in [
        b"login ann " + b"\xff" * 10,
        b"login ann " + "подсолнухи".encode("windows-1251"),  # This is her own password.
        b"login ann " + "\ufffd".encode() * 10,
        b"login zed " + b"\xff" * 10,
        b"login bo moss-an\xe9",
    ]:
        replies = replies_to(line)
        assert replies == ["Sorry, too little of that password arrived as UTF-8."], (line, replies)

    assert replies_to(b"login bo moss-and\xe9")[0].startswith("Welcome, bo.")

    for gardener in ["cy", "di"]:
        assert ask(gardener, "news") + "\n" == (EARLY / f"news-{gardener}.txt").read_text()

    assert ask("cy", "give di 2") == "You give fern 2 to di."
    assert ask("di", "give ann 2") == "You give fern 2 to ann."
finally:
    server.kill()
    server.wait()
