#!/usr/bin/env python3
"""Checks that the film's last page has the whole outcome, however crowded the school is."""
import random
import sys
from pathlib import Path

sys.dont_write_bytecode = True  # The helpers are in the project's own folder.
import textbook
from player import Film
from program import published, spots
from textbook import Club, School

HEADER, FOOTER, LEAST_PANEL = 64, 36, 300


def outcome_of(path):
    """Returns each club's line in the result, and the line of those without a place."""
    return spots("result", path).split("\n\n")[1].splitlines()


def check_words(film, path):
    """Every line is there to its last letter. A word that's wider than the panel may be divided."""
    shown = [note.text.replace(" ", "") for note in film.notes(1)]
    assert shown == [line.replace(" ", "") for line in outcome_of(path)], shown[-1]
    for line in film.shown(film.panel, 1):
        if line.tag == "text":
            assert line.get("x") == "20" and line.get("textLength") in (None, "340")
            assert line.text.count("W") <= 35, line.text  # More would be squeezed past reading.


def check_height(film):
    """The picture is as tall as the yard or the last page needs, and is painted all the way down."""
    yard = max(int(film.value(mover[0], 0).split(",")[1]) for mover in film.figures.values()) + 30
    height = max(yard, LEAST_PANEL, film.notes(1)[-1].bottom + 14)
    grass = film.root.find("g/rect")
    assert int(grass.get("height")) == film.panel_height == height
    assert film.legend.get("transform") == f"translate(0,{HEADER + height})"
    assert film.root.get("height") == str(HEADER + height + FOOTER)
    assert film.root.get("viewBox") == f"0 0 {film.root.get('width')} {film.root.get('height')}"
    return height > max(yard, LEAST_PANEL)


def drawn_school(seed):
    draw = random.Random(seed)
    words = ["Ada", "Montgomery-Smith", "Fernandez", "مريم", "李小龙"]
    if seed % 3 == 0:
        words += ["W" * draw.randint(25, 120), "龙" * draw.randint(20, 60), "\u1100" * 40]

    def names(count):
        return [f"{' '.join(draw.choices(words, k=draw.randint(1, 3)))} {at}" for at in range(count)]

    applicants = names(draw.choice([1, 5, 30, 100, 400]))
    clubs = {club: Club(draw.randint(0, 30), []) for club in names(draw.choice([0, 1, 4, 12, 60]))}
    rankings = {name: draw.sample(list(clubs), min(len(clubs), 2)) for name in applicants}
    return School(clubs, rankings)


autumn = Path(__file__).with_name("autumn.txt")
Path("autumn").write_bytes(autumn.read_bytes())
last_page = [note.text for note in Film(published("autumn")["matching.svg"]).notes(1)]
assert last_page == outcome_of("autumn"), last_page[-1]
assert last_page[-1].startswith("Without a place: ") and last_page[-1].count(",") == 10

grew = set()
for seed in range(60):
    textbook.save(drawn_school(seed), "school")
    film = Film(spots("animate", "school"))
    check_words(film, "school")
    grew.add(check_height(film))
assert grew == {False, True}
