#!/usr/bin/env python3
"""Replays the largest log with the most stations' rules, and asks for all that shows them."""
import sys

sys.dont_write_bytecode = True
from support.service import Club, Server, versus
from support.uploads import FRAMES, RELAYS, full_mesh, log, repeated_frames

# The log's station is last, and the others' call signs are the longest or differ only at the end.
STATIONS = [f"N0CALL-{n:09}" for n in range(21)] + [f"N0CAL{n}" for n in range(10)] + ["N0CALL"]


def main():
    rules = [{"source": station} for station in STATIONS]
    with Server():
        club = Club("ann")
        rules_id = club.add("/rule-sets", full_mesh(RELAYS, rules=rules))
        assert [it["rules"] for it in club.get("/rule-sets/" + rules_id)["relays"]] == [rules] * RELAYS

        replay = club.start(rules_id, club.add("/logs?name=month", log(FRAMES)))
        report, sent = club.wait_for(replay, FRAMES), repeated_frames(FRAMES)
        assert report["totals"]["repeats"] == sent * RELAYS
        assert [it["source"] for it in report["unfired_rules"]] == STATIONS[:-1] * RELAYS
        assert club.text(replay + "/page").count(": from N0CAL") == 31 * RELAYS

        rows = club.get(replay + "/relays?limit=500")["items"]
        fired = [{"rule": at + 1, "source": it, "fired": sent if it == "N0CALL" else 0} for at, it in enumerate(STATIONS)]
        assert [it["rules"] for it in rows] == [fired] * RELAYS
        assert [it["second"] for it in club.get(versus(replay, replay) + "/relays?limit=500")["items"]] == rows


main()
