#!/usr/bin/env python3
"""Starts on data that was written before a rule could name a station.

support/before_stations.tar.gz has that build's data folder, less the files that only reserve room,
and in answers.json, what it said of each rule set and each finished replay. It had replayed Evening
with Plain, and a varied log of 1,100 frames with Mixed. A second replay of that log had done 500
frames when the server was killed.
"""
import json
import os
import sys
import tarfile

sys.dont_write_bytecode = True
from support.service import Club, start_server, with_unknown_relays

RESULTS = "", "/frames", "/frames.csv", "/relays", "/relays.csv", "/page"


def check_same_results(club, replay, earlier, answers, unknown_relays):
    """`replay` gives what the old build gave for `earlier`, apart from its id and its unknown relays."""
    earlier_path = "/replays/" + earlier["id"]
    replay_id = club.wait_for(replay, earlier["frames"])["id"]
    for route in RESULTS:
        expected = answers[earlier_path + route].replace(earlier["id"], replay_id)
        assert club.text(replay + route) == (expected if route else with_unknown_relays(expected, unknown_relays)), route


def main():
    with tarfile.open(os.path.join(os.path.dirname(__file__), "support/before_stations.tar.gz")) as old:
        old.extractall()
    with open("answers.json") as file:
        answers = json.load(file)

    server = start_server(DATA="data")
    try:
        club = Club("ann", is_new=False)
        assert len(answers) == 2 + 2 * len(RESULTS)
        for path, answer in answers.items():
            is_report = path.startswith("/replays/") and path.count("/") == 2
            assert club.text(path) == (with_unknown_relays(answer, None) if is_report else answer), path

        plain, mixed, cut_off = club.get("/replays")["items"]
        check_same_results(club, "/replays/" + cut_off["id"], mixed, answers, None)
        for earlier in plain, mixed:
            check_same_results(club, club.start(earlier["rule_set"], earlier["log"]), earlier, answers, [])
    finally:
        server.kill()
        server.wait()


main()
