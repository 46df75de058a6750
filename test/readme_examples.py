#!/usr/bin/env python3
"""Runs README.md's `sh` blocks in one shell, and expects them to print its `text` blocks."""
import os
import pathlib
import re
import shutil
import subprocess
import sys

sys.dont_write_bytecode = True
from support.service import Server


def blocks(language):
    readme = (pathlib.Path(__file__).parent / "../README.md").read_text(encoding="utf-8")
    return "".join(re.findall(f"^```{language}\n(.*?)^```$", readme, re.MULTILINE | re.DOTALL))


def main():
    if not shutil.which("curl"):
        pathlib.Path(os.environ["SKIP_FILE"]).write_text("README.md's examples need curl")
        return

    commands = blocks("sh").replace(":8080", ":" + os.environ["PORT"])
    with Server():
        printed = subprocess.check_output(["sh", "-ec", commands], encoding="utf-8", timeout=120)

    # README.md leaves out ids, blank lines and a sheet's byte-order mark, and wraps long lines.
    printed = re.sub(r'("(?:id|rule_set|log)":)"\w+"', r'\1"…"', printed).replace("\ufeff", "")
    shown = blocks("text").replace("\n ", "").splitlines()
    assert shown and [line for line in printed.splitlines() if line] == shown, printed


main()
