#!/usr/bin/env python3
"""Runs the routes by relay at their largest, while another club runs quick checks.

The gate doesn't run this. After `stet build`, run it in an empty folder, with the program's path in
PROGRAM and a free port in PORT.
"""
import concurrent.futures
import json
import os
import statistics
import sys
import time

sys.dont_write_bytecode = True
sys.path.append(os.path.join(os.path.dirname(__file__), "../test"))
from support.service import FRAMES, RELAYS, Club, Server, log, rule_set, versus


def star(prefix):
    """R0 and each of the others hear one another, and all of them repeat every frame."""
    relays = json.loads(rule_set(RELAYS, window=0))["relays"]
    for n, relay in enumerate(relays[1:]):
        relay.update(name=f"{prefix}{n}", heard_by=["R0"])
    relays[0]["heard_by"] = [relay["name"] for relay in relays[1:]]
    return json.dumps({"name": "star", "relays": relays})


def check_routes(club, first, second):
    """The two rule sets have only R0 in common."""
    pair = versus(first, second)
    for it in club.get(pair + "/relays?limit=500")["items"]:
        expected = {"A": (FRAMES, 0), "B": (0, FRAMES), "R": (0, 0)}[it["relay"][0]]
        assert (it["lost"], it["gained"]) == expected
    assert len(club.text(pair + "/relays.csv").splitlines()) == 2 * RELAYS
    assert len(club.text(first + "/relays.csv").splitlines()) == 1 + RELAYS
    assert club.text(first + "/page").count("<td>250,000</td>") >= 2 * RELAYS
    assert club.get(pair + "/heard?relay=R0") == {"items": [], "next": None}
    last = club.get(f"{pair}/heard?relay=B7&limit=500&from={FRAMES - 500}")
    assert [it["change"] for it in last["items"]] == ["gained"] * 500 and last["next"] is None


def main():
    with Server():
        busy, quick = Club("ann"), Club("bo")
        month = busy.add("/logs?name=month", log(FRAMES))
        replays = [busy.start(busy.add("/rule-sets", star(prefix)), month) for prefix in "AB"]
        for replay in replays:
            busy.wait_for(replay, FRAMES)

        rules, day = quick.add("/rule-sets", rule_set(3)), quick.add("/logs?name=day", log(5_000))

        def check():
            began = time.monotonic()
            replay = quick.start(rules, day)
            quick.wait_for(replay, 5_000)
            quick.get(versus(replay, replay) + "/relays")
            took = time.monotonic() - began
            quick.send("DELETE", quick.path + replay)
            return took

        alone, beside = statistics.median(check() for _ in range(5)), []
        with concurrent.futures.ThreadPoolExecutor(8) as pool:
            readers = [pool.submit(check_routes, busy, *replays) for _ in range(8)]
            while not all(it.done() for it in readers):
                beside.append(check())
                time.sleep(0.1)
        for it in readers:
            it.result()

        print(f"a check alone: {alone:.2f} s, and the slowest of {len(beside)} beside: {max(beside):.2f} s")
        assert statistics.median(beside) < 10 * alone + 0.2 and max(beside) < 2


main()
