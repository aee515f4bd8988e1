#!/usr/bin/env python3
"""Has Chromium lay out the pictures, and checks that no text runs off one."""
import html
import json
import random
import re
import shutil
import subprocess
import sys
import tempfile
import unicodedata
from pathlib import Path

sys.dont_write_bytecode = True  # The helpers are in the project's own folder.
import textbook
from program import published, spots
from textbook import Club, School

# Shows all of each picture's frames at once. Figures walk in from outside the picture, so their
# text is held to their own cell, and a club's is held to its sign.
MEASURE = """
const context = document.createElement("canvas").getContext("2d");
context.font = "2048px Arial, Helvetica, sans-serif";
const hasArial = [..."WaШ"].map(char => Math.round(context.measureText(char).width)) == "1933,1139,1877";
const outside = [];
for (const source of pictures) {
  const picture = new DOMParser().parseFromString(source, "image/svg+xml").documentElement;
  picture.querySelectorAll("animate, animateTransform, use").forEach(each => each.remove());
  picture.querySelectorAll("[display]").forEach(each => each.removeAttribute("display"));
  document.body.replaceChildren(picture);
  for (const text of picture.querySelectorAll("text")) {
    const middle = text.closest(".figure")?.getScreenCTM().e;
    const frame = text.closest(".club")?.firstChild ?? picture;
    const room = middle === undefined ? frame.getBoundingClientRect() : {left: middle - 32, right: middle + 32};
    const left = text.getScreenCTM().e + text.getStartPositionOfChar(0).x;
    const right = text.getScreenCTM().e + text.getEndPositionOfChar(text.getNumberOfChars() - 1).x;
    const over = Math.max(room.left - left, right - room.right);
    if (over > 0) outside.push(`${text.textContent} (by ${Math.ceil(over)} px)`);
  }
}
document.body.textContent = JSON.stringify({hasArial, outside});
"""


def check_in_browser(pictures):
    sources = json.dumps(pictures).replace("<", "\\u003c")
    page = Path("page.html").resolve()
    script = f"<script>const pictures = {sources};{MEASURE}</script>"
    page.write_text(f"<!doctype html><meta charset='utf-8'><body>{script}", encoding="utf-8")
    with tempfile.TemporaryDirectory(ignore_cleanup_errors=True) as profile:
        options = ["--headless", "--no-sandbox", "--disable-background-networking", "--dump-dom"]
        command = ["chromium", *options, f"--user-data-dir={profile}", page.as_uri()]
        shown = subprocess.run(command, capture_output=True, check=True, timeout=300).stdout.decode()
    found = json.loads(html.unescape(re.search("<body>(.*)</body>", shown, re.DOTALL)[1]))
    assert found["hasArial"], "this needs a font with Arial's widths, such as Liberation Sans"
    assert not found["outside"], f"{len(found['outside'])} run off, such as {found['outside'][:3]}"


def film_of(names):
    textbook.save(School({}, {name: [] for name in names}), "school")
    return spots("animate", "school")


def pictures_of(draw, letters):
    """A small school's film and replays, with these letters in the title and every kind of name."""

    def name(number):
        sizes = draw.choices([2, 3, 5, 9, 40], k=draw.randint(1, 8))
        return " ".join(["".join(draw.choices(letters, k=size)) for size in sizes] + [str(number)])

    title, group, limited, unlimited, *children = map(name, range(7))
    clubs = {club: Club(1, [children[0], group]) for club in (limited, unlimited)}
    rankings = {child: list(clubs) for child in children}
    school = School(clubs, rankings, {group: children[:2]}, {limited: [group]}, title=title)
    textbook.save(school, "school")
    return [source for file, source in published("school").items() if file.endswith(".svg")]


if not shutil.which("chromium"):
    print("The widths weren't checked, since Chromium isn't installed.")
    sys.exit()

film = film_of(["ФЁДОР ШИШКО", "МАША ФОМИНЫХ", "МАША ШИШКО", "ДМИТРИЙ ДЫМШИЦ", "ИВАН ШИШКО"])
check_in_browser([film])

# Every letter of the three scripts fills whole lines of the last page, and a tag, which is bold. So
# do letters with a separate accent, the marks that names have, and pairs that a font may set apart.
LETTERS = [
    char
    for char in map(chr, range(sys.maxunicode + 1))
    if char.isalpha() and re.search("LATIN|GREEK|CYRILLIC", unicodedata.name(char, ""))
]
OTHERS = ["i\u0308", "Η\u0301", "O\u031b", "Τϊ", "Υΐ", "r’", *"@%&—–…«»№0"]
PIECES = LETTERS + OTHERS
for start in range(0, len(PIECES), 700):
    pieces = enumerate(PIECES[start : start + 700])
    check_in_browser([film_of(f"{piece * 7} {piece * 170} {at}" for at, piece in pieces)])

ALPHABETS = [LETTERS, OTHERS, "OGQWÆŒ", "ΦΨΩΘΏΉ", "ШЩЮЖФЫЉЊшщюжфы", "ƯƠỄưở", "ӘҚҢӨҰѬǄ", "ftrk"]
check_in_browser([
    picture
    for seed in range(5 * len(ALPHABETS))
    for picture in pictures_of(random.Random(seed), ALPHABETS[seed % len(ALPHABETS)])
])
