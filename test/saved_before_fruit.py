#!/usr/bin/env python3
# Opens a garden that was saved before there was fruit or old age. The folder of this name has its
# data, and the replies that the old server gave. Ann's tree is ten years old and staked, and bo may
# prune it.
from pathlib import Path

from harness import Gardener, running_server, unpack_garden

SAVED = Path(__file__).parent / "saved_before_fruit"


def words(reply):
    return [row.split() for row in reply.splitlines()]


def old_reply(name):
    return words((SAVED / f"{name}.txt").read_text())


unpack_garden(SAVED)
with running_server(hour="1h"):
    ann, bo = Gardener("login", "ann"), Gardener("login", "bo")
    assert words(ann.ask("news")) == old_reply("news-ann")
    assert words(bo.ask("news")) == old_reply("news-bo")

    assert words(ann.ask("plants"))[1:] == [old_reply("plants")[1] + ["0", "112"]]
    assert words(ann.ask("gardeners"))[1:] == [old_reply("gardeners")[1] + ["0", "0"]]

    size, stake, pruners, headings, *shoots = old_reply("show")
    life = "It has 0 fruit, and 112 nights left.".split()
    assert words(ann.ask("show 1")) == [size, stake, pruners, life, headings + ["fruit"], *shoots]
    assert ann.heard == bo.heard == []
