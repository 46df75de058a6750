#!/usr/bin/env python3
"""Asks for the largest comparisons while another club runs 31 of the largest replays.

It goes through that backlog twice: asking by each route in turn, and then eight at once. A third
club runs quick checks all the while. The gate doesn't run this, since it takes about ten minutes.
After `stet build`, run it in an empty folder, with the program's path in PROGRAM and a free port in
PORT.
"""
import concurrent.futures
import json
import os
import sys
import time

sys.dont_write_bytecode = True
sys.path.append(os.path.join(os.path.dirname(__file__), "../test"))
from support.quick_check import QuickCheck
from support.service import Club, Server, versus
from support.uploads import FRAMES, RELAYS, log, star

BY_FRAME, BY_RELAY = "", "/relays?limit=500"
ROUTES = BY_FRAME, BY_RELAY, "/relays.csv", "/heard?relay=R7"


def upload_star(club):
    return club.add("/rule-sets", star(rules=[{"alias": "WIDE"}])), club.add("/logs?name=month", log(FRAMES))


def check_no_change(by_frame, by_relay, sheet, heard):
    assert json.loads(by_frame)["differences"] == json.loads(heard) == {"items": [], "next": None}
    assert [(it["first"]["heard"], it["second"]["heard"], it["lost"], it["gained"])
            for it in json.loads(by_relay)["items"]] == [(FRAMES, FRAMES, 0, 0)] * RELAYS
    assert [row.split(",")[1:4] for row in sheet.splitlines()[1:]] == [["0", "0", str(FRAMES)]] * RELAYS


def main():
    with Server():
        ann, busy, check = Club("ann"), Club("bo"), QuickCheck(Club("cy"), 5_000)
        anns_star, busy_star = upload_star(ann), upload_star(busy)
        replays = [ann.start(*anns_star) for _ in range(2)]
        for replay in replays:
            ann.wait_for(replay, FRAMES)
        pair = versus(*replays)
        alone = {route: ann.text(pair + route) for route in ROUTES}
        check_no_change(*alone.values())

        def compare(route):
            began = time.monotonic()
            assert ann.text(pair + route) == alone[route], route
            return time.monotonic() - began

        for at_once, routes in (1, ROUTES), (8, (BY_FRAME, BY_RELAY) * 4):
            backlog, times, checks = [busy.start(*busy_star) for _ in range(31)], [], []
            with concurrent.futures.ThreadPoolExecutor(at_once) as pool:
                while any(it["status"] != "finished" for it in busy.get("/replays")["items"]):
                    asked = [pool.submit(compare, route) for route in routes]
                    while concurrent.futures.wait(asked, timeout=0.5).not_done:
                        checks.append(check.run())
                    times += [it.result() for it in asked]

            print(f"{at_once} at once: the slowest of {len(times)} comparisons took {max(times):.1f} s,"
                  f" and of {len(checks)} checks {max(checks):.2f} s", flush=True)
            assert max(checks) < 3
            for replay in backlog:
                busy.remove(replay)


main()
