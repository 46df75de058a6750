#!/usr/bin/env python3
"""Runs the largest log and rule set through the built server, with a kill in the middle.

Another club runs quick checks all the while. Behavior, races and faults are tested in src/.
"""
import concurrent.futures
import csv
import io
import sys
import threading
import time

sys.dont_write_bytecode = True
from support.quick_check import QuickCheck
from support.service import Club, Server, versus
from support.uploads import FRAMES, HEADER, MAX_LOG_BYTES, RELAYS, full_mesh, log, repeated_frames


def timed(name, work):
    began = time.monotonic()
    result = work()
    print(f"{name}: {time.monotonic() - began:.2f} s", flush=True)
    return result


def check_quickly(club, is_done, waits):
    check = QuickCheck(club, 900)
    while not is_done.is_set():
        waits.append(check.run())
        time.sleep(0.05)


def check_beside_long_turns(busy, quick):
    """A day's log is all within a day's window, so each turn rereads every result before it."""
    check = QuickCheck(quick, 5_000)

    def busy_frames():
        return sum(replay["frames_done"] for replay in busy.get("/replays")["items"])

    alone = check.median_time()
    long_rules = busy.add("/rule-sets", full_mesh(RELAYS, window=86_400))
    full_day = busy.add("/logs?name=day", log(FRAMES, gap=1 / 3))
    backlog = [busy.start(long_rules, full_day) for _ in range(6)]
    busy.wait_for(backlog[-1], 20_000)

    frames_before = busy_frames()
    beside = check.median_time()
    frames_meanwhile = busy_frames() - frames_before
    print(f"a check alone: {alone:.2f} s, and beside long turns: {beside:.2f} s")
    print(f"the long turns did {frames_meanwhile} frames to the checks' 25000")

    # If each of a check's turns waited for a long one to end, the backlog would have kept pace.
    assert frames_meanwhile < 25_000 * 0.6
    assert beside < 10 * alone + 0.2
    for replay in backlog:
        busy.remove(replay)


def check_beside_uploads(senders, quick, count, frames):
    """Many large logs are uploaded at once. Every other writer waits while one is saved."""
    check = QuickCheck(quick, 10_000)
    body = log(frames).encode()

    def upload(n):
        sender = senders[n % len(senders)]
        return sender, sender.add("/logs?name=day", body)

    with concurrent.futures.ThreadPoolExecutor(count) as pool:
        uploads = [pool.submit(upload, n) for n in range(count)]
        next(concurrent.futures.as_completed(uploads))
        check.run()
        saved = sum(it.done() for it in uploads)
    print(f"{saved} of {count} logs from {len(senders)} clubs were saved before a check ended")

    # If each of the check's 20 turns waited for a log to be saved, the uploads would have finished.
    assert saved <= count / 2
    for sender, log_id in (it.result() for it in uploads):
        sender.remove("/logs/" + log_id)


def check_by_relay(club, first, second, sent):
    """Only R0 hears the source. It repeats `sent` of the frames, and every other relay does too."""
    changes = club.get(versus(first, second) + "/relays?limit=500")["items"]
    assert len(changes) == RELAYS
    for it in changes:
        counts = [it["first"][count] for count in ("heard", "repeats", "duplicates", "suppressed")]
        assert counts == ([FRAMES, sent, 0, FRAMES - sent] if it["relay"] == "R0" else [sent, sent, sent, 0])
        assert [rule["fired"] for rule in it["first"]["rules"]] == [0] * 31 + [sent]
        assert it["second"] == it["first"] and it["lost"] == it["gained"] == 0
    assert club.get(first + "/relays?limit=500")["items"] == [it["first"] for it in changes]


def main():
    with Server() as server:
        busy, quick = Club("ann"), Club("bo")
        month = log(FRAMES)
        assert 0.99 * MAX_LOG_BYTES < len(month) <= MAX_LOG_BYTES
        busy.send("POST", busy.path + "/logs?name=x", HEADER + "2027-01-07T09:00:00Z,A,,B,\n" * (FRAMES + 1), 413)

        with concurrent.futures.ThreadPoolExecutor() as pool:
            is_done, waits = threading.Event(), []
            checks = pool.submit(check_quickly, quick, is_done, waits)
            try:
                rules = timed("rule set", lambda: busy.add("/rule-sets", full_mesh(RELAYS)))
                month_id = timed("upload", lambda: busy.add("/logs?name=month", month))
                backlog = [busy.start(rules, month_id) for _ in range(30)]
                busy.wait_for(backlog[-1], 2_500)
                for replay in backlog[2:]:
                    busy.remove(replay)
            finally:
                is_done.set()
            checks.result()
        print(f"the slowest of {len(waits)} quick checks: {max(waits):.2f} s")
        assert max(waits) < 15

        first, second = backlog[:2]
        assert busy.get(first)["status"] == "running"
        server.kill()
        server.start()
        reports = timed("replays", lambda: [busy.wait_for(it, FRAMES) for it in (first, second)])
        sent = repeated_frames(FRAMES)
        for report in reports:
            assert report["totals"]["repeats"] == sent * RELAYS
            assert report["totals"]["duplicates"] == sent * (RELAYS - 1)
            assert len(report["unfired_rules"]) == 31 * RELAYS

        compared = timed("comparison", lambda: busy.get(f"{first}/compare/{reports[1]['id']}"))
        assert compared["differences"] == {"items": [], "next": None}
        assert len(busy.get(f"{first}/frames?limit=500&from={FRAMES - 500}")["items"]) == 500
        timed("by relay", lambda: check_by_relay(busy, first, second, sent))
        sheet = timed("sheet", lambda: busy.send("GET", f"{busy.path}{first}/frames.csv").read())
        rows = csv.DictReader(io.StringIO(sheet.decode("utf-8-sig")))
        assert [int(row["reach"]) for row in rows] == [0 if n % 3 else RELAYS for n in range(FRAMES)]

        for path in first, second, f"/logs/{month_id}":
            timed("removal", lambda: busy.remove(path))

        check_beside_long_turns(busy, quick)
        senders = [busy, Club("cy"), Club("di"), Club("ed")]
        for clubs, count, frames in (4, 30, FRAMES // 4), (2, 20, FRAMES // 2), (1, 12, FRAMES):
            check_beside_uploads(senders[:clubs], quick, count, frames)

        server.stop_cleanly()


main()
