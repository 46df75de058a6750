#!/usr/bin/env python3
"""Replays the largest log with the largest rule set, and asks for all of their results.

Those replays take long, so the same two also show that a kill changes none of the results.
"""
import csv
import io
import sys
import time

sys.dont_write_bytecode = True
from support.service import Club, Server, versus
from support.uploads import FRAMES, HEADER, MAX_LOG_BYTES, RELAYS, full_mesh, log, repeated_frames

# Only R0 hears the source. It repeats this many of the frames, and every other relay does too.
SENT = repeated_frames(FRAMES)


def timed(step, *arguments):
    began = time.monotonic()
    result = step(*arguments)
    print(f"{step.__name__}: {time.monotonic() - began:.2f} s", flush=True)
    return result


def check_one_frame_too_many(club):
    club.send("POST", club.path + "/logs?name=x", HEADER + "2027-01-07T09:00:00Z,A,,B,\n" * (FRAMES + 1), 413)


def upload_largest(club):
    month = log(FRAMES)
    assert 0.99 * MAX_LOG_BYTES < len(month) <= MAX_LOG_BYTES
    return club.add("/rule-sets", full_mesh(RELAYS)), club.add("/logs?name=month", month)


def replay_twice_across_a_kill(server, club, rules, month):
    """The kill comes just after 28 other replays are removed, so it may cut off their sweep too."""
    first, second, *others = [club.start(rules, month) for _ in range(30)]
    club.wait_for(others[-1], 2_500)
    for replay in others:
        club.remove(replay)

    assert club.get(first)["status"] == "running"
    server.kill()
    server.start()
    for replay in first, second:
        club.wait_for(replay, FRAMES)
    return first, second


def check_reports(club, first, second):
    for report in club.get(first), club.get(second):
        assert report["totals"]["repeats"] == SENT * RELAYS
        assert report["totals"]["duplicates"] == SENT * (RELAYS - 1)
        assert len(report["unfired_rules"]) == 31 * RELAYS


def check_by_frame(club, first, second):
    assert club.get(versus(first, second))["differences"] == {"items": [], "next": None}
    assert len(club.get(f"{first}/frames?limit=500&from={FRAMES - 500}")["items"]) == 500
    rows = csv.DictReader(io.StringIO(club.text(first + "/frames.csv")))
    assert [int(row["reach"]) for row in rows] == [0 if n % 3 else RELAYS for n in range(FRAMES)]


def check_by_relay(club, first, second):
    changes = club.get(versus(first, second) + "/relays?limit=500")["items"]
    assert len(changes) == RELAYS
    for it in changes:
        counts = [it["first"][count] for count in ("heard", "repeats", "duplicates", "suppressed")]
        assert counts == ([FRAMES, SENT, 0, FRAMES - SENT] if it["relay"] == "R0" else [SENT, SENT, SENT, 0])
        assert [rule["fired"] for rule in it["first"]["rules"]] == [0] * 31 + [SENT]
        assert it["second"] == it["first"] and it["lost"] == it["gained"] == 0
    assert club.get(first + "/relays?limit=500")["items"] == [it["first"] for it in changes]


def main():
    with Server() as server:
        club = Club("ann")
        check_one_frame_too_many(club)
        rules, month = timed(upload_largest, club)
        first, second = timed(replay_twice_across_a_kill, server, club, rules, month)
        for check in check_reports, check_by_frame, check_by_relay:
            timed(check, club, first, second)
        for path in first, second, "/logs/" + month:
            timed(club.remove, path)


main()
