"""Data that older builds wrote. Each archive here is for the script that has its name."""
import json
import os
import tarfile


def unpack(name):
    """Puts the archive's data/, and any answers.json, in the current folder."""
    with tarfile.open(os.path.join(os.path.dirname(__file__), name + ".tar.gz")) as archive:
        archive.extractall()


def answers():
    with open("answers.json") as file:
        return json.load(file)


def with_unknown_relays(report, names):
    """An older build's report, as text, with the field that it didn't have."""
    return report[:-1] + ',"unknown_relays":' + json.dumps(names, separators=(",", ":")) + "}"
