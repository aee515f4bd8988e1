"""Runs the built program for the scripts."""
import os
import subprocess
import tempfile
from pathlib import Path

PROGRAM = os.environ["PROGRAM"]


def spots(*arguments):
    """Returns what the command prints. It has to succeed."""
    return subprocess.check_output([PROGRAM, *arguments]).decode()


def published(path):
    """Publishes the school in this file, and returns the text of each saved file, by its name."""
    with tempfile.TemporaryDirectory(dir=".") as site:
        assert spots("publish", path, site) == ""
        return {each.name: each.read_bytes().decode() for each in sorted(Path(site).iterdir())}
