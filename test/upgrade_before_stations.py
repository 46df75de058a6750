#!/usr/bin/env python3
"""Starts on data that was written before a rule could name a station.

support/before_stations.tar.gz has that build's data folder, less the files that only reserve room,
and in answers.json, what it said of each rule set and each finished replay. It had replayed Evening
with Plain, and a varied log of 1,100 frames with Mixed. A second replay of that log had done 500
frames when the server was killed.
"""
import sys

sys.dont_write_bytecode = True
from support import old_data
from support.service import Club, Server

RESULTS = "", "/frames", "/frames.csv", "/relays", "/relays.csv", "/page"


def check_same_results(club, replay, earlier, answers, unknown_relays):
    """`replay` gives what the old build gave for `earlier`, apart from its id and its unknown relays."""
    earlier_path = "/replays/" + earlier["id"]
    replay_id = club.wait_for(replay, earlier["frames"])["id"]
    for route in RESULTS:
        expected = answers[earlier_path + route].replace(earlier["id"], replay_id)
        assert club.text(replay + route) == (expected if route else old_data.with_unknown_relays(expected, unknown_relays)), route


def main():
    old_data.unpack("before_stations")
    answers = old_data.answers()
    with Server(DATA="data"):
        club = Club("ann", is_new=False)
        assert len(answers) == 2 + 2 * len(RESULTS)
        for path, answer in answers.items():
            is_report = path.startswith("/replays/") and path.count("/") == 2
            assert club.text(path) == (old_data.with_unknown_relays(answer, None) if is_report else answer), path

        plain, mixed, cut_off = club.get("/replays")["items"]
        check_same_results(club, "/replays/" + cut_off["id"], mixed, answers, None)
        for earlier in plain, mixed:
            check_same_results(club, club.start(earlier["rule_set"], earlier["log"]), earlier, answers, [])


main()
