#!/usr/bin/env python3
"""Fills each of a club's quotas on a server with little memory. One person can found 20 clubs."""
import json
import sys

sys.dont_write_bytecode = True
from support.service import Club, Server
from support.uploads import HEADER, RELAYS, full_mesh, log


def main():
    with Server(STET_MEMORY="96M"):
        full, other = Club("ann"), Club("bo")
        rules, day = full.add("/rule-sets", full_mesh(RELAYS)), full.add("/logs?name=day", log(1))
        for path, room, body in [
            ("/logs?name=day", 999, HEADER + f"2027-01-07T09:00:00Z,A,,B,{'x' * 2_000}\n" * 50),
            ("/replays", 1_000, json.dumps({"rule_set": rules, "log": day})),
            ("/rule-sets", 199, full_mesh(RELAYS)),
        ]:
            for _ in range(room):
                full.add(path, body)
            full.send("POST", full.path + path, body, 409)
        assert len(full.get("/rule-sets?limit=500")["items"]) == 200

        rules, day = other.add("/rule-sets", full_mesh(3)), other.add("/logs?name=day", log(900))
        assert other.wait_for(other.start(rules, day), 900)["totals"]["repeats"] == 900


main()
