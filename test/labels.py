#!/usr/bin/env python3
"""Checks that a family can tell their own bench and child in every picture of a school."""
import os
import subprocess
import sys
import tempfile
from pathlib import Path

sys.dont_write_bytecode = True  # The helpers are in the project's own folder.
import textbook
from player import Film
from textbook import Club, School


def published_labels(school):
    """Returns the lines of each club's sign and each child's tag, which all the pictures agree on."""
    textbook.save(school, "school")
    site = Path(tempfile.mkdtemp(dir="."))
    subprocess.check_call([os.environ["PROGRAM"], "publish", "school", site])
    pictures = [(site / "matching.svg", school.clubs)]
    for at, ranking in enumerate(school.rankings.values()):
        [path] = [*site.glob(f"replay-{at + 1}.svg"), *site.glob(f"replay-{at + 1}-*")]
        pictures.append((path, ranking))
    signs, tags = {}, {}
    for path, clubs in pictures:
        film = Film(path.read_bytes())
        for club, plot in zip(clubs, film.clubs):
            lines = [plot.find("text").text]
            assert signs.setdefault(club, lines) == lines, (signs[club], lines)
        for name, mover in film.figures.items():
            lines = [line.text for line in mover.iterfind("g/text[@font-size='12']")]
            assert tags.setdefault(name.rstrip("\u200e"), lines) == lines, name
    return signs, tags


FOOTBALL = ["Junior Football (Monday)", "Junior Football (Tuesday)"]
DRAMA = ["Creative Writing and Drama (Monday)", "Creative Writing and Drama (Tuesday)"]
signs, tags = published_labels(School(
    {**{club: Club(2, []) for club in FOOTBALL}, **{club: Club(1, []) for club in DRAMA}},
    {
        "Alexandria Montgomery-Smith": DRAMA,
        "Alexandria Montgomery-Jones": DRAMA,
        "Isabella Fernandez Garcia": FOOTBALL[:1],
        "Isabella Fernandez Lopez": FOOTBALL[1:],
        "Muhammad Abdullah Khan": FOOTBALL[:1],
        "Muhammad Abdullah Shah": FOOTBALL[1:],
    },
))
assert [signs[club] for club in FOOTBALL] == [[club] for club in FOOTBALL]
assert "Monday" in signs[DRAMA[0]][0] and "Tuesday" in signs[DRAMA[1]][0], signs[DRAMA[0]]
for tag, word in zip(tags.values(), ["Smith", "Jones", "Garcia", "Lopez"]):
    assert word in tag[-1], tag
assert list(tags.values())[4:] == [["Muhammad", "Abdullah K…"], ["Muhammad", "Abdullah S…"]]
