#!/usr/bin/env python3
"""Plays the built program's SVG files, and compares what they show with a textbook run."""
import os
import subprocess
import sys

sys.dont_write_bytecode = True  # The helpers are in the project's own folder.
import textbook
from player import Film


def check_rounds(film, rounds):
    times = film.round_times()
    assert list(times) == [number for number, each in enumerate(rounds) if each.tries]
    for number, (_, end) in times.items():
        assert film.benches(end) == rounds[number].benches, number
    assert list(film.benches(1).items()) == list(rounds[-1].benches.items())


def check_narration(film, story):
    """The replay has the printed story, and each part appears during the round that it tells of."""
    notes = film.root.findall(".//g[@class='note']")
    assert [" ".join(note.itertext()) for note in notes] == story.splitlines()
    for shown in film.root.iterfind(".//g[@display]/g[@class='note']/.."):
        appears = film.keys[shown[0]][1][0]
        part = "".join(shown.itertext()).split(":")[0]
        if part.startswith("Round"):
            start, end = film.round_times()[int(part.split()[1])]
            assert start < appears < end


def spots(*arguments):
    return subprocess.check_output([os.environ["PROGRAM"], *arguments])


def check_school(school):
    textbook.save(school, "school")
    rounds = textbook.rounds_of(school)
    overview = Film(spots("animate", "school"))
    check_rounds(overview, rounds)
    for hero, ranking in list(school.rankings.items())[:10]:
        replay = Film(spots("replay", "school", hero))
        check_rounds(replay, textbook.as_replayed(rounds, hero))
        won = [at for at, club in enumerate(ranking) if hero in rounds[-1].benches[club]]
        assert list(replay.benches(1)) == ranking[: won[0] + 1 if won else None]
        check_narration(replay, spots("story", "school", hero).decode())


check_school(textbook.random_school(0, 0, 0, 0, 0))
for seed in range(20):
    check_school(textbook.random_school(seed, 3 + seed, 5, 4, 5))
check_school(textbook.random_school(0, 1000, 30, 50, 8))
