#!/usr/bin/env python3
"""Starts on data that was written before there were figures by relay.

support/before_shares.tar.gz is that build's data folder, less the files that only reserve room.
Ann's club has two replays of `usual_rules` and `steady_log` from src/scenes. The first had
finished, and the second had done 500 of its 1,200 frames when the server was killed.
"""
import json
import sys

sys.dont_write_bytecode = True
from support import old_data
from support.service import Club, Server, versus


def check_replay_again(club, path):
    assert json.load(club.send("GET", club.path + path, status=409))["error"] == "replay_again", path


def main():
    old_data.unpack("before_shares")
    with Server(DATA="data"):
        club = Club("ann", is_new=False)
        replays = club.get("/replays")["items"]
        assert len(replays) == 2
        fresh = club.start(replays[0]["rule_set"], replays[0]["log"])
        report = club.wait_for(fresh, 1_200)
        assert [report["totals"][count] for count in ("repeats", "duplicates", "suppressed")] == [117, 39, 1_161]
        assert report["unknown_relays"] == []
        assert club.text(fresh + "/relays.csv").splitlines()[1:] == [
            "FARM,39,0,0,0", "HILL,1200,39,0,1161", "MILL,39,39,39,0", "TOWN,39,39,0,0"]

        for replay in replays:
            old = "/replays/" + replay["id"]
            assert club.wait_for(old, 1_200) == report | {"id": replay["id"], "unknown_relays": None}
            assert club.text(old + "/frames.csv") == club.text(fresh + "/frames.csv")
            assert club.get(versus(old, fresh))["differences"]["items"] == []

            for route in "/relays", "/relays.csv":
                check_replay_again(club, old + route)
            for pair in versus(old, fresh), versus(fresh, old):
                for route in "/relays", "/relays.csv", "/heard?relay=FARM":
                    check_replay_again(club, pair + route)

            page = club.text(old + "/page")
            assert "Replay it again" in page and "relays.csv" not in page and "HILL, rule 2: LOCAL" in page
            club.remove(old)


main()
