#!/usr/bin/env python3
"""Runs one club's quick checks beside three kinds of other clubs' largest work.

Each kind has a new server. Races and faults are tested in src/.
"""
import concurrent.futures
import sys
import time

sys.dont_write_bytecode = True
from support.quick_check import QuickCheck
from support.service import Club, Server
from support.uploads import FRAMES, RELAYS, full_mesh, log


def check_beside_a_backlog():
    """A month's log is uploaded, 30 replays of it get under way, and most are removed."""
    busy, check = Club("ann"), QuickCheck(Club("bo"), 900)
    body = log(FRAMES)

    def keep_busy():
        rules, month = busy.add("/rule-sets", full_mesh(RELAYS)), busy.add("/logs?name=month", body)
        backlog = [busy.start(rules, month) for _ in range(30)]
        busy.wait_for(backlog[-1], 2_500)
        for replay in backlog[2:]:
            busy.remove(replay)

    with concurrent.futures.ThreadPoolExecutor() as pool:
        work, waits = pool.submit(keep_busy), []
        while not work.done():
            waits.append(check.run())
            time.sleep(0.05)
        work.result()
    print(f"the slowest of {len(waits)} quick checks: {max(waits):.2f} s")
    assert max(waits) < 15


def check_beside_long_turns():
    """A day's log is all within a day's window, so each turn rereads every result before it."""
    busy, check = Club("ann"), QuickCheck(Club("bo"), 5_000)

    def busy_frames():
        return sum(replay["frames_done"] for replay in busy.get("/replays")["items"])

    alone = check.median_time()
    long_rules = busy.add("/rule-sets", full_mesh(RELAYS, window=86_400))
    full_day = busy.add("/logs?name=day", log(FRAMES, gap=1 / 3))
    backlog = [busy.start(long_rules, full_day) for _ in range(6)]
    busy.wait_for(backlog[-1], 20_000)

    frames_before = busy_frames()
    beside = check.median_time()
    frames_meanwhile = busy_frames() - frames_before
    print(f"a check alone: {alone:.2f} s, and beside long turns: {beside:.2f} s")
    print(f"the long turns did {frames_meanwhile} frames to the checks' 25000")

    # If each of a check's turns waited for a long one to end, the backlog would have kept pace.
    assert frames_meanwhile < 25_000 * 0.6
    assert beside < 10 * alone + 0.2
    for replay in backlog:
        busy.remove(replay)


def check_beside_one_burst(senders, quick, count, frames):
    """Many large logs are uploaded at once. Every other writer waits while one is saved."""
    check = QuickCheck(quick, 10_000)
    body = log(frames).encode()

    def upload(n):
        sender = senders[n % len(senders)]
        return sender, sender.add("/logs?name=day", body)

    with concurrent.futures.ThreadPoolExecutor(count) as pool:
        uploads = [pool.submit(upload, n) for n in range(count)]
        next(concurrent.futures.as_completed(uploads))
        check.run()
        saved = sum(it.done() for it in uploads)
    print(f"{saved} of {count} logs from {len(senders)} clubs were saved before a check ended")

    # If each of the check's 20 turns waited for a log to be saved, the uploads would have finished.
    assert saved <= count / 2
    for sender, log_id in (it.result() for it in uploads):
        sender.remove("/logs/" + log_id)


def check_beside_uploads():
    senders, quick = [Club(name) for name in ("ann", "cy", "di", "ed")], Club("bo")
    for clubs, count, frames in (4, 30, FRAMES // 4), (2, 20, FRAMES // 2), (1, 12, FRAMES):
        check_beside_one_burst(senders[:clubs], quick, count, frames)


def main():
    for check in check_beside_a_backlog, check_beside_long_turns, check_beside_uploads:
        with Server(DATA=check.__name__):
            check()


main()
