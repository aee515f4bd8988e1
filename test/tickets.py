#!/usr/bin/env python3
"""Checks that a family who does just what the page or README.md says gets the published draw."""
import hashlib
import html
import random
import re
import sys
import unicodedata
from pathlib import Path

sys.dont_write_bytecode = True  # The helpers are in the project's own folder.
import textbook
from program import published
from textbook import School

INVISIBLE = dict.fromkeys([0xAD, 0x200B, 0x200D, 0x200E, 0x2060])
TURKISH = str.maketrans("Iİ", "ıi")


def lottery_section(seed, names):
    """Returns the seed, the note and the drawn names, as the page has them."""
    textbook.save(School({}, {name: [] for name in names}, seed=seed), "school")
    page = published("school")["index.html"]
    shown_seed, note, draw = re.search("<h2>Lottery: (.*)</h2>\n<p>(.*)</p>((?s:.*))", page).groups()
    drawn = [html.unescape(name) for name in re.findall(r"<li>\w+: (.*)</li>", draw)]
    assert len(drawn) == len(names)
    return html.unescape(shown_seed), html.unescape(note), drawn


def by_hand(note, name):
    """A Turkish family's lower case is the least like the program's, so they need every rule."""
    rules = re.findall(r"\b(\w) as (\w+)(?: followed by U\+(\w+))?", note)
    told = {ord(letter): text + (chr(int(code, 16)) if code else "") for letter, text, code in rules}
    return name.translate(told).translate(TURKISH).lower().translate(told)


def by_computer(note, name):
    return unicodedata.normalize("NFD", name).casefold() if "full case folding" in note else name


def as_written(note, name, lower):
    """Follows each rule only if the note gives it."""
    if "no invisible characters" in note:
        name = name.translate(INVISIBLE)
    if "single spaces" in note:
        name = " ".join(name.split())
    if "apostrophes ‘ and ’ as the straight one" in note:
        name = re.sub("[‘’]", "'", name)
    if "in lower case" in note:
        name = lower(note, unicodedata.normalize("NFC", name))
    return unicodedata.normalize("NFC" if "NFC" in note else "NFD", name)


def check(seed, names, lower):
    shown_seed, note, drawn = lottery_section(seed, names)
    for source, rules in ("the page", note), ("README.md", readme_rules):
        lots = [f"{shown_seed}:{as_written(rules, name, lower)}" for name in drawn]
        tickets = [hashlib.sha256(lot.encode()).digest() for lot in lots]
        assert tickets == sorted(tickets), f"following {source} gives another draw"


readme = (Path(__file__).parent.parent / "README.md").read_text(encoding="utf-8")
readme_rules = " ".join(readme.split("## Checking a lottery ticket")[1].split("\n## ")[0].split())

WORDS = ["Νίκος", "ΝΊΚΟΣ", "Weiß", "GROẞ", "İpek", "Işık", "IŞIK", "O’Neil", "‘Umar", "D'Arcy", "Zoë"]
WORDS += ["Zoe\u0308", "Nguyễn", "ФЁДОР", "Mat\u00adeo", "\u200b", "Ada\u00a0Lee", "مريم", "李"]
for seed in range(10):
    draw = random.Random(seed)
    names = [f"{' '.join(draw.choices(WORDS, k=3))} {at}" for at in range(40)]
    check(f"Kids’ <Dice>  {seed}", names, by_hand)

# Every character that has a case is in one of these names.
cased = [char for char in map(chr, range(sys.maxunicode + 1)) if char.lower() != char.upper()]
check("dice", [f"{''.join(cased[at : at + 20])} {at}" for at in range(0, len(cased), 20)], by_computer)
