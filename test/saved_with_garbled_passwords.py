#!/usr/bin/env python3
# Opens a garden where ann and bo joined on an early build, with passwords that aren't UTF-8.
# It was last saved before there was a `gifts` command. The folder of this name has its data, and the
# news that cy and di had then. Cy has tree 1 and fern 2.
from pathlib import Path

from harness import Gardener, connect, running_server, unpack_garden

SAVED = Path(__file__).parent / "saved_with_garbled_passwords"


# Returns the replies that come after the greeting, until the connection closes.
def replies_to(lines):
    with connect() as client:
        client.sendall(lines + b"\nquit\n")
        return client.makefile().read().split("\n\n")[1:-1]


unpack_garden(SAVED)
with running_server(hour="1h"):
    for line in [
        b"login ann " + b"\xff" * 10,
        b"login ann " + "подсолнухи".encode("windows-1251"),  # This is her own password.
        b"login ann " + "\ufffd".encode() * 10,
        b"login zed " + b"\xff" * 10,
        b"login bo moss-an\xe9",
    ]:
        replies = replies_to(line)
        assert replies == ["Sorry, too little of that password arrived as UTF-8."], (line, replies)

    assert replies_to(b"login bo moss-and\xe9")[0].startswith("Welcome, bo.")

    cy, di = Gardener("login", "cy"), Gardener("login", "di")
    assert cy.ask("news") == (SAVED / "news-cy.txt").read_text()
    assert di.ask("news") == (SAVED / "news-di.txt").read_text()
    assert cy.heard == di.heard == []

    assert cy.ask("give di 2") == "You give fern 2 to di.\n"
    assert di.ask("give ann 2") == "You give fern 2 to ann.\n"
