#!/usr/bin/env python3
"""Runs each command that README.md shows after a "$", and compares what it prints."""
import re
import shutil
import subprocess
import sys
from pathlib import Path

sys.dont_write_bytecode = True  # The helpers are in the project's own folder.
from program import PROGRAM

project = Path(__file__).parent.parent
shutil.copytree(project / "examples", "examples")
Path("tmp").mkdir()
Path("tmp/spots").symlink_to(PROGRAM)

readme = (project / "README.md").read_text(encoding="utf-8")
shown = re.findall(r"^    \$ (.*)\n((?:    (?!\$ ).*\n|\n)*)", readme, re.MULTILINE)
assert any(command.startswith("tmp/spots result") for command, _ in shown)
for command, output in shown:
    if not shutil.which("sha256sum"):
        command = command.replace("sha256sum", "shasum -a 256")
    printed = subprocess.check_output(command, shell=True).decode()
    assert printed.rstrip("\n") == re.sub("(?m)^    ", "", output).rstrip("\n"), (command, printed)
