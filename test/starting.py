#!/usr/bin/env python3
# Starts the built server with an hour that's too short, and on a folder that's in use.
import subprocess

from harness import PORT, Gardener, command, running_server


def failed_start(hour, port):
    ended = subprocess.run(command(hour, port), capture_output=True, text=True, timeout=60)
    assert "listening" not in ended.stdout, ended
    return ended


hasty = failed_start("9ms", PORT)
assert hasty.returncode == 2 and "at least 10ms" in hasty.stderr, hasty

with running_server(hour="1h"):
    ann = Gardener("join", "ann")
    second = failed_start("1h", PORT + 1)
    assert second.returncode == 3, second
    assert ann.ask("plant fern j7") == "You plant fern 1 at j7:0.\n"
