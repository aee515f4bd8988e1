#!/usr/bin/env python3
"""Checks that "names: short" changes the children's names everywhere, and changes nothing else."""
import itertools
import random
import re
import sys
from collections import Counter

sys.dont_write_bytecode = True  # The helpers are in the project's own folder.
import textbook
from player import Film
from program import published, spots

FIRST_NAMES = ["Ada", "Mary-Jo", "Elena de la", "Maximiliana-Josephine", "مريم"]
SURNAMES = ["Lindqvist", "Lopez", "Okafor", "Öz-Smith", "nguyen", "حداد", "حسن"]


def shown_names(names):
    words = map(str.split, names)
    short = [f"{each[0]} {each[-1][0]}" if each[1:] else each[0] for each in words]
    counts = Counter(short)
    shown = [f"{each} #{at}" if counts[each] > 1 else each for at, each in enumerate(short, 1)]
    return dict(zip(names, shown))


def save_short(school):
    textbook.save(school._replace(has_short_names=True), "short")


def check_printed(school, shown):
    """The result and the draw are those of the file without the line, name for name."""
    textbook.save(school, "full")
    for command in ["result", "lottery"] if school.seed else ["result"]:
        full, short = (spots(command, path).replace("\u200e", "") for path in ("full", "short"))
        pieces = re.split("(: |, | and |\n)", full)
        assert short == "".join(shown.get(piece, piece) for piece in pieces), command


def check_school(school):
    shown = shown_names(school.rankings)
    save_short(school)
    check_printed(school, shown)
    site = published("short")
    for name, text in site.items():
        assert not re.search("|".join(SURNAMES), name + text, re.IGNORECASE), name
    figures = Film(site["matching.svg"]).figures.values()
    tags = {" ".join(line.text for line in each.iterfind("g/text[@font-size='12']")) for each in figures}
    assert len(tags) == len(shown), tags

    # Only a ticket needs the full name, so otherwise it's as if the short ones had been typed.
    if not school.seed:
        textbook.save(textbook.renamed(school, shown), "typed")
        assert site == published("typed")


def check_seed_is_secret(school):
    """Another seed with the same draw gives the same site, so the site can't say which was used."""
    others = (school._replace(seed=f"other {number}") for number in itertools.count())
    twin = next(each for each in others if textbook.tie_order(each) == textbook.tie_order(school))
    save_short(school)
    site = published("short")
    save_short(twin)
    twin_site = published("short")
    differing = {name for name, _ in site.items() ^ twin_site.items()}
    assert not differing, f"the seed shows in {differing}"


def school_of(seed, names, club_count, most_seats):
    school = textbook.random_school(seed, len(names), club_count, most_seats, 5)
    return textbook.renamed(textbook.with_rules(seed, school), dict(zip(school.rankings, names)))


NAMES = ["Femi"] + [f"{first} {last}" for first in FIRST_NAMES for last in SURNAMES]
for seed in range(30):
    check_school(school_of(seed, random.Random(seed).sample(NAMES, 3 + seed), 5, 4))

# These schools are small, so that a second seed with the same draw is quick to find.
for seed in range(28):
    draw = random.Random(seed)
    school = school_of(seed, draw.sample(NAMES, seed % 7), 5, 2)
    check_seed_is_secret(school._replace(seed=f"<Dice>: {draw.getrandbits(4 * seed + 1)}"))

# Numbering stays quick when a whole large school shares one short name.
large = school_of(1, [f"Ada L{number}" for number in range(100_000)], 5, 10_000)
save_short(large)
check_printed(large, shown_names(large.rankings))
