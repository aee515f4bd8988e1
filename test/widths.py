#!/usr/bin/env python3
"""Has Chromium lay out the pictures, and checks that no text runs off one."""
import html
import json
import os
import re
import shutil
import subprocess
import sys
import tempfile
from pathlib import Path

sys.dont_write_bytecode = True  # The helpers are in the project's own folder.
import textbook
from textbook import School

# Shows all of each picture's frames at once. Figures walk in from outside the picture, so their
# text is held to their own cell, and a club's is held to its sign.
MEASURE = """
const context = document.createElement("canvas").getContext("2d");
context.font = "2048px Arial, Helvetica, sans-serif";
const hasArial = [..."WaШ"].map(char => Math.round(context.measureText(char).width)) == "1933,1139,1877";
const outside = [];
for (const source of pictures) {
  const picture = new DOMParser().parseFromString(source, "image/svg+xml").documentElement;
  picture.querySelectorAll("animate, animateTransform, use").forEach(each => each.remove());
  picture.querySelectorAll("[display]").forEach(each => each.removeAttribute("display"));
  document.body.replaceChildren(picture);
  for (const text of picture.querySelectorAll("text")) {
    const middle = text.closest(".figure")?.getScreenCTM().e;
    const frame = text.closest(".club")?.firstChild ?? picture;
    const room = middle === undefined ? frame.getBoundingClientRect() : {left: middle - 32, right: middle + 32};
    const left = text.getScreenCTM().e + text.getStartPositionOfChar(0).x;
    const right = text.getScreenCTM().e + text.getEndPositionOfChar(text.getNumberOfChars() - 1).x;
    const over = Math.max(room.left - left, right - room.right);
    if (over > 0) outside.push(`${text.textContent} (by ${Math.ceil(over)} px)`);
  }
}
document.body.textContent = JSON.stringify({hasArial, outside});
"""


def skip(reason):
    print(f"The widths weren't checked, since {reason}.")
    sys.exit()


def check_in_browser(pictures):
    browser = shutil.which("chromium") or skip("Chromium isn't installed")
    sources = json.dumps(pictures).replace("<", "\\u003c")
    page = Path("page.html").resolve()
    page.write_text(f"<!doctype html><body><script>const pictures = {sources};{MEASURE}</script>")
    with tempfile.TemporaryDirectory(ignore_cleanup_errors=True) as profile:
        options = ["--headless", "--no-sandbox", "--disable-background-networking", "--dump-dom"]
        command = [browser, *options, f"--user-data-dir={profile}", page.as_uri()]
        shown = subprocess.run(command, capture_output=True, check=True, timeout=300).stdout.decode()
    found = json.loads(html.unescape(re.search("<body>(.*)</body>", shown, re.DOTALL)[1]))
    if not found["hasArial"]:
        skip("no font here has Arial's widths")
    assert not found["outside"], f"{len(found['outside'])} run off, such as {found['outside'][:3]}"


def film_of(names):
    textbook.save(School({}, {name: [] for name in names}), "school")
    return subprocess.check_output([os.environ["PROGRAM"], "animate", "school"]).decode()


film = film_of(["ФЁДОР ШИШКО", "МАША ФОМИНЫХ", "МАША ШИШКО", "ДМИТРИЙ ДЫМШИЦ", "ИВАН ШИШКО"])
check_in_browser([film])
