#!/usr/bin/env python3
"""Checks that a family can tell their own bench and child in every picture of a school."""
import math
import random
import re
import sys
import unicodedata
from functools import cache
from pathlib import Path

sys.dont_write_bytecode = True  # The helpers are in the project's own folder.
import textbook
from player import Film
from program import published, spots
from textbook import Club, School

INVISIBLE = dict.fromkeys([0x200B, 0x200E])
TAG_ROOM = 60


def arial_widths():
    """The program's own table, in 2,048ths of an em. test/widths.py has a browser check it."""
    widths = {}
    for line in (Path(__file__).parent.parent / "src/arial.txt").read_text(encoding="utf-8").splitlines():
        if not line.startswith("#"):
            code, *pairs = line.split("#")[0].split()
            for at, pair in enumerate(pairs, int(code, 16)):
                widths[chr(at)] = [int(each) for each in pair.split("/")]
    return widths


WIDTHS = arial_widths() | dict.fromkeys("\u200b\u200e", [0, 0]) | dict.fromkeys("龙虎", [2253, 2433])


def width(text, size, is_bold=True):
    """The program may squeeze text to three quarters of this."""
    return sum(WIDTHS.get(char, [1352, 1460])[is_bold] for char in text) * size / 2048


@cache
def cut(text, size, room):
    if width(text, size) <= room / 0.75:
        return text
    starts = (f"{text[:end]}…" for end in reversed(range(len(text))))
    return next(start for start in starts if width(start, size) <= room / 0.75)


def marked(name):
    return name + "\u200e" * any(unicodedata.bidirectional(char) in ("R", "AL") for char in name)


def plain_tag(name):
    words = marked(name).split(" ")
    fitting = [n for n in range(2, len(words) + 1) if width(" ".join(words[:n]), 12) <= TAG_ROOM]
    first = max(fitting, default=1)
    lines = [" ".join(words[:first]), " ".join(words[first:])]
    return [cut(line, 12, TAG_ROOM) for line in lines if line]


def look(lines):
    """All that a reader can go by."""
    words = unicodedata.normalize("NFC", " ".join(lines).translate(INVISIBLE)).lower().split()
    return " ".join(words).replace(" …", "…")


def drawn_line(line, room):
    """Returns the line's text, which stays within its room and isn't squeezed past reading."""
    natural = width(line.text, int(line.get("font-size")))
    assert natural * 0.75 <= float(line.get("textLength", natural)) <= room, line.text
    return line.text


def sign_room(plot):
    note = plot.findall("text")[1].text
    return int(plot.find("rect").get("width")) - 28 - math.ceil(width(note, 12, is_bold=False))


def published_labels(school):
    """Returns the lines of each club's sign and each child's tag, which all the pictures agree on."""
    textbook.save(school, "school")
    site = published("school")
    pictures = [(site["matching.svg"], school.clubs)]
    for number, ranking in enumerate(school.rankings.values(), 1):
        [file] = [file for file in site if file.startswith((f"replay-{number}.", f"replay-{number}-"))]
        pictures.append((site[file], ranking))
    signs, tags = {}, {}
    for source, clubs in pictures:
        film = Film(source)
        for club, plot in zip(clubs, film.clubs):
            lines = [drawn_line(plot.find("text"), sign_room(plot))]
            assert signs.setdefault(club, lines) == lines, (signs[club], lines)
        for name, mover in film.figures.items():
            lines = [drawn_line(each, TAG_ROOM) for each in mover.iterfind("g/text[@font-size='12']")]
            assert len(lines) <= 2, lines
            assert tags.setdefault(name.rstrip("\u200e"), lines) == lines, name
    return signs, tags


def check_labels(labels, plain, are_alike):
    """Returns the labels that aren't simply the name cut short."""
    assert len({look(lines) for lines in labels.values()}) == len(labels), labels
    changed = {}
    for at, (name, lines) in enumerate(labels.items()):
        rivals = [other for other in labels if other != name and are_alike(name, other)]
        if lines == plain(name):
            assert all(labels[other] != plain(other) for other in rivals), lines
            continue
        assert rivals, (name, lines)
        changed[name] = text = look(lines)
        # It has nothing but pieces of its own name, in order, and perhaps its own position.
        pieces = re.sub(f"( :)? #{at + 1}$", "", text).split("…")
        pattern = ".+".join(re.escape(piece.strip()) for piece in pieces)
        assert re.fullmatch(pattern, look([name])), (name, lines)
    return changed


def check_school(school):
    signs, tags = published_labels(school)
    film = Film(spots("animate", "school"))
    rooms = dict(zip(school.clubs, map(sign_room, film.clubs)))

    def plain_sign(club, room=0):
        return [cut(marked(club), 17, max(rooms[club], room))]

    def signs_alike(one, other):
        wider = max(rooms[one], rooms[other])
        return any(look(plain_sign(one, room)) == look(plain_sign(other, room)) for room in (0, wider))

    def tags_alike(one, other):
        return look(plain_tag(one)) == look(plain_tag(other))

    return check_labels(signs, plain_sign, signs_alike) | check_labels(tags, plain_tag, tags_alike)


def school_of(draw, club_names, names):
    """Some clubs are large, so that a replay's signs may be narrower than the film's."""
    seats = draw.choice([[1], [1, 2], [0, 1, 5], [1, 2, 12], [1, 10**16]])
    clubs = {club: Club(draw.choice(seats), []) for club in club_names}
    return School(clubs, {name: draw.sample(club_names, draw.randint(1, 2)) for name in names})


def drawn_names(draw, count):
    """Each name has one of two choices at each place, so many of them are nearly the same."""
    pairs = [
        ("Fernandez", "Ferreira"), ("Fernandez", "fernan\u200bdez"), ("Montgomery-", "Montgomery "),
        ("Garcia", "Garcia Lopez"), ("(Monday)", "(Tuesday)"), ("", "Jr"), ("1", "2"), ("#2", "…"),
        ("W" * 30 + "a", "W" * 30 + "b"), ("龙" * 20, "龙" * 19 + "虎"), ("الهاشمي", "إبراهيم"),
    ]
    places = [pair[: draw.choice([1, 2, 2])] for pair in draw.choices(pairs, k=draw.randint(2, 9))]
    start = draw.choice(["Isabella ", "Creative Writing and Drama ", "عبد الرحمن محمد ", "A"])
    names = [" ".join((start + " ".join(map(draw.choice, places))).split()) for _ in range(count)]
    return list({look([name]): name for name in names + ["Ada"]}.values())


FOOTBALL = ["Junior Football (Monday)", "Junior Football (Tuesday)"]
DRAMA = ["Creative Writing and Drama (Monday)", "Creative Writing and Drama (Tuesday)"]
signs, tags = published_labels(School(
    {**{club: Club(2, []) for club in FOOTBALL}, **{club: Club(1, []) for club in DRAMA}},
    {
        "Alexandria Montgomery-Smith": DRAMA,
        "Alexandria Montgomery-Jones": DRAMA,
        "Isabella Fernandez Garcia": FOOTBALL[:1],
        "Isabella Fernandez Lopez": FOOTBALL[1:],
        "Muhammad Abdullah Khan": FOOTBALL[:1],
        "Muhammad Abdullah Shah": FOOTBALL[1:],
    },
))
assert [signs[club] for club in FOOTBALL] == [[club] for club in FOOTBALL]
assert "Monday" in signs[DRAMA[0]][0] and "Tuesday" in signs[DRAMA[1]][0], signs[DRAMA[0]]
for tag, word in zip(tags.values(), ["Smith", "Jones", "Garcia", "Lopez"]):
    assert word in tag[-1], tag
assert list(tags.values())[4:] == [["Muhammad", "Abdullah K…"], ["Muhammad", "Abdullah S…"]]

changed = []
for seed in range(150):
    draw = random.Random(seed)
    changed += check_school(school_of(draw, drawn_names(draw, 6), drawn_names(draw, 12))).values()
numbered = [label for label in changed if re.search(r" #\d+$", label)]
assert 0 < len(numbered) < len(changed) / 2

# Where one word tells two names apart, past where any sign cuts them, both labels show it.
WORDS = ["Garcia", "Lopez", "Rodriguez", "Montgomery", "(Monday)", "II", "7", "مريم"]
for seed in range(40):
    draw = random.Random(seed)
    start = "Creative Writing and Drama and Dance and Singing and Mime" + draw.choice([" ", "-", " de la "])
    end = draw.choice(["", " Jr", " de la Torre y Mendoza"])
    words = {start + word + end: word for word in draw.sample(WORDS, draw.randint(2, 5))}
    signs, tags = published_labels(school_of(draw, list(words), list(words)))
    for name, word in words.items():
        assert word in signs[name][0] and "#" not in signs[name][0], signs[name]
        # A tag's line holds "Montgomery", but not with the "…" that says that the name goes on.
        shown = "Montg…" if word == "Montgomery" and end else word
        assert shown in " ".join(tags[name]) and "#" not in tags[name][-1], tags[name]
