#!/usr/bin/env python3
"""Checks that a browser would draw nothing backwards but the inside of one right-to-left name."""
import html
import random
import re
import sys
import unicodedata

sys.dont_write_bytecode = True  # The helpers are in the project's own folder.
import textbook
from program import published, spots
from textbook import Club, School

DIRECTIONS = {"L": "L", "R": "R", "AL": "R", "AN": "R", "EN": "9"}


def backward_runs(line):
    """In an English line, Unicode may reverse all from a right-to-left letter to the last such
    letter or digit that comes before anything left-to-right."""
    directions = "".join(DIRECTIONS.get(unicodedata.bidirectional(char), " ") for char in line)
    return [line[slice(*run.span())] for run in re.finditer("R([^L]*[R9])?", directions)]


def lines_of(source):
    """Returns each element's text. Bold text and links are part of the line around them."""
    joined = re.sub(r"</?(b|a)\b[^>]*>", "", source)
    return [html.unescape(text) for text in re.split("<[^>]*>", joined)]


def one_letter_of_each_script():
    letters = {}
    for char in map(chr, range(sys.maxunicode + 1)):
        if char.isalpha() and unicodedata.bidirectional(char) in ("R", "AL"):
            letters[tuple(unicodedata.name(char).split()[:2]), ord(char) >> 12] = char
    return list(dict.fromkeys(unicodedata.normalize("NFC", x.lower()) for x in letters.values()))


def check_lines(lines, names, where):
    for line in lines:
        for run in backward_runs(line):
            assert any(run in name for name in names), (where, line)


def check_printed(school, page):
    """What's printed is marked as the page is, and its names can be pasted back."""
    names = [*school.rankings, *school.clubs, *school.groups]
    result = spots("result", "school")
    check_lines(result.splitlines(), names, "result")
    _, by_club, by_applicant = (part.splitlines() for part in result.split("\n\n"))
    assert set(by_club + by_applicant) <= set(page)
    copied = [line.split(":")[0] for line in by_applicant]
    for name, pasted in list(zip(school.rankings, copied))[:20]:
        story = spots("story", "school", pasted)
        assert story == spots("story", "school", name) and story.startswith(f"{pasted} asks")
        check_lines(story.splitlines(), names, "story")
        assert set(story.splitlines()) <= set(page)
    copied += [line.rsplit(" (", 1)[0] for line in by_club[:-1]]
    copied += [group + "\u200e" for group in school.groups]
    textbook.save(textbook.renamed(school, dict(zip(names, copied, strict=True))), "pasted")
    assert spots("result", "pasted") == result
    if school.seed:
        draw = spots("lottery", "school")
        assert draw == spots("lottery", "pasted") and set(draw.splitlines()) <= set(page)


def check(seed, names, club_names, group_names=()):
    draw = random.Random(seed)
    clubs = {
        club: Club(draw.randint(0, 4), draw.sample(names, draw.randint(0, len(names))))
        for club in club_names
    }
    rankings = {name: draw.sample(club_names, draw.randint(1, 4)) for name in names}
    school = School(clubs, rankings)
    if group_names:
        school = textbook.with_rules(seed, school, group_names)
    textbook.save(school, "school")
    for file, source in published("school").items():
        check_lines(lines_of(source), [*names, *club_names, *group_names], file)
        if file in ("matching.svg", "index.html"):
            assert all(name in html.unescape(source) for name in names), file
        if file == "index.html":
            check_printed(school, lines_of(source))


CLUBS = ["שחמט", "كرة القدم", "חוג 2", "3D דפוס", "דרמה (א)", "Art"]
NAMES = ["مريم", "سارة", "علي", "ג'ון", "א. כהן", "דן 2", "7 דן", "Noa נועה", "נועה Noa", "Ada"]
NAMES += ["عبد الرحمن محمد عبد الله بن إبراهيم الهاشمي", "٣ علي"]
for seed in range(10):
    check(seed, NAMES, CLUBS)
check(10, one_letter_of_each_script(), CLUBS)
for seed in range(11, 21):
    check(seed, NAMES, CLUBS, ["כיתה 5", "6 כיתה", "الأعضاء العائدون من العام الدراسي الماضي"])
