#!/usr/bin/env python3
"""Starts on data from when an account's name could have an @, and a report had no unknown relays.

support/before_unknown_relays.tar.gz has that build's data folder, less the files that only reserve
room. bob@example.org had founded a club, @k1abc had signed up, and Ann had replayed `misspelled_log`
with `pair_rules` from src/scenes. answers.json has what it said of that replay, by route.
"""
import json
import sys

sys.dont_write_bytecode = True
from support import old_data
from support.service import Club, Server
from support.uploads import full_mesh, log


def check_accounts(ann):
    bob = Club("bob@example.org", is_new=False)
    replay = bob.start(bob.add("/rule-sets", full_mesh(3)), bob.add("/logs?name=day", log(3)))
    assert bob.wait_for(replay, 3)["totals"]["repeats"] == 3

    def add(name, status):
        return json.load(ann.send("POST", ann.path + "/members", json.dumps({"name": name}), status))

    assert add("@k1abc", 201)["name"] == "@k1abc"
    assert Club("@k1abc", is_new=False).path == ann.path
    for name in "bob@example.org", "nobody@example.org":
        refusal = add(name, 422)
        assert refusal["error"] == "no_such_user" and "sign up under another name" in refusal["message"]


def check_replay(ann, answers):
    [replay] = ann.get("/replays")["items"]
    assert len(answers) == 6
    for route, answer in answers.items():
        expected = answer if route else old_data.with_unknown_relays(answer, None)
        assert ann.text(f"/replays/{replay['id']}{route}") == expected, route

    again = ann.wait_for(ann.start(replay["rule_set"], replay["log"]), 3)
    assert again == json.loads(answers[""]) | {"id": again["id"], "unknown_relays": ["BARN", "MIL", "TOWN"]}


def main():
    old_data.unpack("before_unknown_relays")
    answers = old_data.answers()
    with Server(DATA="data"):
        ann = Club("ann", is_new=False)
        check_accounts(ann)
        check_replay(ann, answers)


main()
