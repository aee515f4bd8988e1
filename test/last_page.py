#!/usr/bin/env python3
"""Checks that the film's last page has the whole outcome, however crowded the school is."""
import os
import subprocess
import sys
from pathlib import Path

sys.dont_write_bytecode = True  # The helpers are in the project's own folder.
from player import Film


def spots(*arguments):
    return subprocess.check_output([os.environ["PROGRAM"], *arguments]).decode()


def outcome_of(path):
    """Returns each club's line in the result, and the line of those without a place."""
    return spots("result", path).split("\n\n")[1].splitlines()


autumn = Path(__file__).with_name("autumn.txt")
Path("autumn").write_bytes(autumn.read_bytes())
assert spots("publish", "autumn", "site") == ""
last_page = [note.text for note in Film(Path("site/matching.svg").read_bytes()).notes(1)]
assert last_page == outcome_of("autumn"), last_page[-1]
assert last_page[-1].startswith("Without a place: ") and last_page[-1].count(",") == 10
