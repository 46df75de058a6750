#!/usr/bin/env python3
"""Replays a log that's full of unknown relays, each of which comes before all that it has had."""
import sys

sys.dont_write_bytecode = True
from support.service import Club, Server
from support.uploads import HEADER, MAX_LOG_BYTES, RELAYS, full_mesh

FRAMES = 18_000


def row(n):
    names = (f"X{(FRAMES - n) * RELAYS - at:07}" for at in range(RELAYS))
    return f"2027-01-07T09:00:00Z,N0CALL,WIDE-1,{' '.join(names)},{n:025}\n"


def main():
    log = HEADER + "".join(map(row, range(FRAMES)))
    assert 0.99 * MAX_LOG_BYTES < len(log) <= MAX_LOG_BYTES

    with Server():
        club = Club("ann")
        replay = club.start(club.add("/rule-sets", full_mesh(RELAYS)), club.add("/logs?name=day", log))
        report = club.wait_for(replay, FRAMES)
        assert report["totals"]["unheard_frames"] == FRAMES
        assert report["unknown_relays"] == [f"X{n:07}" for n in range(1, 21)]
        assert club.text(replay + "/page").count("<li>X") == 20


main()
