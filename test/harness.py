# What the scripts share: the built server, and a gardener's connection to it.
# The test runner sets PROGRAM and PORT, and starts each script in an empty folder. It doesn't run
# this file, which has no #! line.
import os
import socket
import subprocess
import tarfile
from contextlib import contextmanager

PORT = int(os.environ["PORT"])


def command(hour, port=PORT):
    return [os.environ["PROGRAM"], "--listen", f"127.0.0.1:{port}", "--hour", hour]


# The server is killed as the block ends, if it's still running.
@contextmanager
def running_server(hour):
    server = subprocess.Popen(command(hour), stdout=subprocess.PIPE)
    try:
        assert server.stdout.readline().startswith(b"listening"), "the server didn't start"
        yield server
    finally:
        server.kill()
        server.wait()


def stop_cleanly(server):
    server.terminate()
    assert server.wait(20) == 0, "the server didn't stop cleanly"


# Puts the garden that's kept in that folder where the server will open it.
def unpack_garden(folder):
    with tarfile.open(folder / "data.tar.xz") as saved:
        saved.extractall()


def connect(timeout=30):
    return socket.create_connection(("127.0.0.1", PORT), timeout=timeout)


class Gardener:
    def __init__(self, verb, name):
        self.socket = connect(timeout=60)
        self.lines = self.socket.makefile()
        self.heard = []  # The news that has come between replies.
        self.reply()
        assert self.ask(f"{verb} {name} moss-and-stone").startswith("Welcome")

    def reply(self):
        text = ""
        while (line := self.lines.readline()) != "\n":
            assert line, "the connection closed"
            if line.startswith("* "):
                self.heard.append(line)
            else:
                text += line
        return text

    def ask(self, line):
        self.socket.sendall(f"{line}\n".encode())
        return self.reply()
