#!/usr/bin/env python3
"""Plays the built program's SVG files, and compares what they show with a textbook run."""
import os
import subprocess
import sys

sys.dont_write_bytecode = True  # The helpers are in the project's own folder.
import textbook
from player import Film
from textbook import Club, School

INSTANT = 1e-7
BADGES = {"#held-badge": "held", "#refused-badge": "refused", "#bumped-badge": "bumped"}


def nth(number):
    suffix = "th" if 11 <= number % 100 <= 13 else {1: "st", 2: "nd", 3: "rd"}.get(number % 10, "th")
    return f"{number}{suffix}"


def counted(count, one, many):
    return f"{count:,} {one if count == 1 else many}"


def check_rounds(film, rounds):
    times = film.round_times()
    assert list(times) == [number for number, each in enumerate(rounds) if each.tries]
    for number, (_, end) in times.items():
        assert film.benches(end) == rounds[number].benches, number
    assert list(film.benches(1).items()) == list(rounds[-1].benches.items())


def check_signs(film, school, outcome, hero=None):
    for plot, club in zip(film.clubs, outcome):
        seats, listed = school.clubs[club]
        name, note, detail = film.texts(plot, 0)
        assert (name, note) == (club, counted(seats, "seat", "seats"))
        assert len(plot.findall("use")) == min(seats, len(outcome[club]) + 24)
        if hero:
            choice = nth(school.rankings[hero].index(club) + 1)
            if hero in listed:
                assert detail == f"{choice} choice, which ranks {hero} {nth(listed.index(hero) + 1)}"
            else:
                assert detail == f"{choice} choice, which doesn't list {hero}"
        else:
            whole = f"Priority: {', '.join(listed) or 'sign-up order'}"
            is_cut = detail.endswith(" …") and whole.startswith(detail[:-1]) and len(detail) > 30
            assert detail == whole or is_cut, detail


def check_figures(film, school, rounds, hero=None):
    """As each round ends, everyone has their name, their latest choice and this round's answer."""
    cast = {hero} if hero else set(school.rankings)
    assert set(film.figures) == cast | {each.name for tries, _ in rounds for each in tries}
    shirts = {}
    moments = [(0, [])]
    moments += [(end - INSTANT, rounds[at].tries) for at, (_, end) in film.round_times().items()]
    for time, tries in moments + [(1, [])]:
        badges = {}
        for name, club, answer, other in tries:
            shirts[name] = [str(school.rankings[name].index(club) + 1)]
            badges[name] = ["refused" if answer == "refused" else "held"]
            if answer == "bumps":
                badges[other] = ["bumped"]
        for name, figure in film.figures.items():
            words = " ".join(film.texts(figure, time))
            assert words == " ".join(shirts.get(name, []) + [name]), (words, time)
            parts = film.parts(figure, time)
            assert [BADGES[part] for part in parts if part in BADGES] == badges.get(name, []), name
            assert parts.count("#eyes") == 1
            assert ("#spotlight" in parts) == (name == hero)


def check_narration(film, story):
    """The replay has the printed story, and each part appears during the round that it tells of."""
    notes = film.root.findall(".//g[@class='note']")
    assert [" ".join(note.itertext()) for note in notes] == story.splitlines()
    for shown in film.root.iterfind(".//g[@display]/g[@class='note']/.."):
        appears = film.keys[shown[0]][1][0]
        part = "".join(shown.itertext()).split(":")[0]
        if part.startswith("Round"):
            start, end = film.round_times()[int(part.split()[1])]
            assert start < appears < end


def spots(*arguments):
    return subprocess.check_output([os.environ["PROGRAM"], *arguments])


def check_school(school):
    textbook.save(school, "school")
    rounds = textbook.rounds_of(school)
    overview = Film(spots("animate", "school"))
    check_rounds(overview, rounds)
    check_signs(overview, school, rounds[-1].benches)
    check_figures(overview, school, rounds)
    for hero, ranking in list(school.rankings.items())[:10]:
        replay = Film(spots("replay", "school", hero))
        replayed = textbook.as_replayed(rounds, hero)
        check_rounds(replay, replayed)
        check_signs(replay, school, replayed[-1].benches, hero)
        check_figures(replay, school, replayed, hero)
        won = [at for at, club in enumerate(ranking) if hero in rounds[-1].benches[club]]
        assert list(replay.benches(1)) == ranking[: won[0] + 1 if won else None]
        check_narration(replay, spots("story", "school", hero).decode())


check_school(textbook.random_school(0, 0, 0, 0, 0))
for seed in range(20):
    check_school(textbook.random_school(seed, 3 + seed, 5, 4, 5))
check_school(textbook.random_school(0, 1000, 30, 50, 8))

# Ada needs a shirt with three digits, and ends up at a club that's too large to draw in full.
closed = {f"C{number}": Club(0, []) for number in range(101)}
check_school(School({**closed, "Choir": Club(1200, [])}, {"Ada": [*closed, "Choir"]}))
