#!/usr/bin/env python3
"""Runs the routes by relay at their largest, while another club runs quick checks.

The gate doesn't run this. After `stet build`, run it in an empty folder, with the program's path in
PROGRAM and a free port in PORT.
"""
import concurrent.futures
import os
import statistics
import sys
import time

sys.dont_write_bytecode = True
sys.path.append(os.path.join(os.path.dirname(__file__), "../test"))
from support.quick_check import QuickCheck
from support.service import Club, Server, versus
from support.uploads import FRAMES, RELAYS, log, star


def check_routes(club, first, second):
    """The two rule sets have only R0 in common."""
    pair = versus(first, second)
    for it in club.get(pair + "/relays?limit=500")["items"]:
        expected = {"A": (FRAMES, 0), "B": (0, FRAMES), "R": (0, 0)}[it["relay"][0]]
        assert (it["lost"], it["gained"]) == expected
    assert len(club.text(pair + "/relays.csv").splitlines()) == 2 * RELAYS
    assert len(club.text(first + "/relays.csv").splitlines()) == 1 + RELAYS
    assert club.text(first + "/page").count("<td>250,000</td>") >= 2 * RELAYS
    assert club.get(pair + "/heard?relay=R0") == {"items": [], "next": None}
    last = club.get(f"{pair}/heard?relay=B7&limit=500&from={FRAMES - 500}")
    assert [it["change"] for it in last["items"]] == ["gained"] * 500 and last["next"] is None


def main():
    with Server():
        busy, quick = Club("ann"), Club("bo")
        month = busy.add("/logs?name=month", log(FRAMES))
        replays = [busy.start(busy.add("/rule-sets", star(prefix)), month) for prefix in "AB"]
        for replay in replays:
            busy.wait_for(replay, FRAMES)

        def compare(replay):
            quick.get(versus(replay, replay) + "/relays")

        check = QuickCheck(quick, 5_000)
        alone, beside = check.median_time(then=compare), []
        with concurrent.futures.ThreadPoolExecutor(8) as pool:
            readers = [pool.submit(check_routes, busy, *replays) for _ in range(8)]
            while not all(it.done() for it in readers):
                beside.append(check.run(then=compare))
                time.sleep(0.1)
        for it in readers:
            it.result()

        print(f"a check alone: {alone:.2f} s, and the slowest of {len(beside)} beside: {max(beside):.2f} s")
        assert statistics.median(beside) < 10 * alone + 0.2 and max(beside) < 2


main()
