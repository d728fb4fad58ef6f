#!/usr/bin/env python3
# Runs the built server with a plant on every spot and a crowd connected, and then kills it.
import time
from concurrent.futures import ThreadPoolExecutor

from harness import Gardener, running_server, stop_cleanly

SPOTS = [f"{column}{row}" for column in "abcdefghijklmnopqrs" for row in range(1, 20)]


def fill_garden():
    gardeners, planted = [], 0
    for spot in SPOTS:
        if planted == 6 * len(gardeners):
            gardeners.append(Gardener("join", f"gardener-{len(gardeners)}"))
        reply = gardeners[-1].ask(f"plant {['tree', 'vine', 'fern'][planted % 3]} {spot}")
        if reply != "Sorry, that spot is inside the wall.\n":
            planted += 1
            assert reply.startswith("You plant") and f" {planted} at {spot}:" in reply, reply
    assert planted == 293, planted
    return len(gardeners)


def look_around(gardener):
    for line in ["shade 28", "almanac summer", "almanac j10:14", "side", "map", "gardeners", "news"]:
        reply = gardener.ask(line)
        assert reply and not reply.startswith("Sorry"), (line, reply)


def fruit_on_plants(gardener):
    return sum(int(row.split()[-2]) for row in gardener.ask("plants").splitlines()[1:])


def owners_of_plants(gardener, count):
    names = [f"gardener-{i}" for i in range(count)]
    rows = {name: gardener.ask(f"plants {name}").splitlines()[1:] for name in names}
    assert all(len(owned) <= 6 for owned in rows.values()), rows
    return {row.split()[1]: name for name, owned in rows.items() for row in owned}


# Offers each plant to the recipient, and returns (plant, recipient) for each that was accepted.
def give_away(gardener, plants, recipient):
    replies = {plant: gardener.ask(f"give {recipient} {plant}") for plant in plants}
    refusals = [
        f"Sorry, {recipient} already has 6 plants.\n",
        "Sorry, only that plant's owner can do that.\n",
    ]
    given = [plant for plant, reply in replies.items() if reply not in refusals]
    assert all(replies[plant].endswith(f" {plant} to {recipient}.\n") for plant in given), replies
    return [(plant, recipient) for plant in given]


with running_server(hour="1h") as server:
    count = fill_garden()
    stop_cleanly(server)

with running_server(hour="10ms") as server:
    watcher = Gardener("login", "gardener-0")
    deadline = time.monotonic() + 120
    while ", year 1." in watcher.ask("almanac"):
        assert time.monotonic() < deadline, "a year took too long"
        time.sleep(0.2)

    # At that speed, every plant could die of old age while the crowd was signing in.
    stop_cleanly(server)

with running_server(hour="250ms") as server:
    watcher = Gardener("login", "gardener-0")
    crowd = [Gardener("login", f"gardener-{i % count}") for i in range(4 * count)]
    began = time.monotonic()
    with ThreadPoolExecutor(len(crowd)) as pool:
        list(pool.map(look_around, crowd))
    print(f"{len(crowd)} gardeners looked around in {time.monotonic() - began:.1f} s")

    # All the light that the plants have ever caught fits in the hours that have passed.
    caught = sum(int(row.split()[4]) for row in watcher.ask("gardeners").splitlines()[1:])
    year = int(watcher.ask("almanac").split(", year ")[1].split(".")[0])
    assert 84 * 252 // 2 < caught <= 84 * 252 * year, (caught, year)

    assert watcher.ask("say remember me").startswith("You say")
    server.kill()

with running_server(hour="1h") as server:
    assert "gardener-0 says: remember me" in Gardener("login", "gardener-1").ask("news")

    # Everyone picks on two connections at once, and each fruit is counted just once.
    crowd = [Gardener("login", f"gardener-{i % count}") for i in range(2 * count)]
    hanging = sum(fruit_on_plants(gardener) for gardener in crowd[:count])
    with ThreadPoolExecutor(len(crowd)) as pool:
        replies = list(pool.map(lambda gardener: gardener.ask("harvest"), crowd))
    picked = sum(int(reply.split()[2]) for reply in replies if reply.startswith("You pick"))
    counted = sum(int(row.split()[-1]) for row in crowd[0].ask("gardeners").splitlines()[1:])
    assert 0 < hanging == picked == counted, (hanging, picked, counted)
    assert not any(fruit_on_plants(gardener) for gardener in crowd[:count])

    # Everyone offers all their plants to two neighbors at once, and each goes to at most one.
    owners = owners_of_plants(crowd[0], count)
    held = [[plant for plant in owners if owners[plant] == f"gardener-{i}"] for i in range(count)]
    neighbors = [f"gardener-{(i + step) % count}" for step in [1, 2] for i in range(count)]
    with ThreadPoolExecutor(len(crowd)) as pool:
        gifts = sum(pool.map(give_away, crowd, 2 * held, neighbors), [])
    assert 0 < len(gifts) == len(dict(gifts)), gifts

    server.kill()

with running_server(hour="1h"):
    assert owners_of_plants(Gardener("login", "gardener-0"), count) == owners | dict(gifts)
